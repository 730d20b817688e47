# Will This Carton Fold

This command tells you whether a flat carton pattern will fold into the carton that you meant. You draw
the pattern as text, with solid lines for cuts and dotted lines for folds. The command folds it around
its base, and reports open sides, misplaced glue tabs and upside-down labels. It also prints the
finished size, the panels that overlap, a view of each side, and the flat pattern with matching edges
lettered.

## Checking a carton
This is examples/counter-tray.txt:

    # An open tray with three mistakes.
    open: top
            +-----------+
            |  front ^  |
    +-------+...........+-------+
    |       :           :       |
    |   <   :   base    :   >   |
    |       :           :       |
    +.......+...........+.......+
    |  tab  |           |       |
    +-------+  offer ^  +  tab  |
            |           |       |
            +-----------+       |
                        |       |
                        |       |
                        |       |
                        +-------+

From the top of the project, build the command and give it that file:

    stet build
    tmp/main examples/counter-tray.txt

[The report](test/golden/counter-tray.out) begins:

    This carton folds, with 3 problems.
    Finished size: 3 wide x 2 deep x 2 high
    Base: panel 3 base
    Front: panel 1 front

    Problems
      Uncovered area: 3 x 1 on the front, from column 1, row 1 of its view.
      Misplaced glue tab: panel 7 tab has no panel behind 2 of its 8 squares.
      Upside-down label: the ^ on panel 6 offer ends up on the back, pointing to the bottom.

It ends with the flat pattern, in which edges that meet have the same letter. A cut between two panels
has a letter for each: `A|B` for left and right, and `A/B` for above and below.

With no file, the command reads standard input. `--base` and `--front` stand the carton another way,
whatever the drawing says. Each takes a panel's name, or its number in the report:

    tmp/main examples/tea-box.txt --base back --front lid

The command exits with 0 if the carton has no problems, 1 if it has some, 2 if the drawing or the
command line can't be used, and 3 if the report couldn't be written. Before you trust a carton that
passes, read the [limits](#limits).

## Drawing a carton
Draw the printed side, on a grid whose squares are **4 columns wide and 2 lines tall**. Sizes are
counted in squares.

| Draw | For |
|-|-|
| `---` or `\|` | A cut. Put `+` at corners. A blank piece that's cut all round drops out. |
| `...` or `:` | A right-angle fold, away from the printed side. |
| `~~~` or `~` | A reverse fold: a right angle toward the printed side. |
| `^` `>` `v` `<` | Where the top of a panel's printing is. Keep `v` apart from words. |
| Words | The panel's name. With `tab`, `tabs` or a word that begins with `glue` among them, it's a glue tab. A sign that could be a line or an arrow is refused. |
| `"words"` | A label's wording, as it will be printed. It's no part of the name. |
| `header` | Among a wall's words, a header card that may stand above the rest. |
| `step` | Among the words of a panel that ends up facing the top, a lower tier with air above it. |
| `base` or `bottom` | As a whole name, the panel that it stands on. Without one, that's the largest, but if `front` would then lie flat you're asked for a base. |
| `front` | As a whole name, the wall that faces the front. |
| `open` | Alone in a window or a closed-off notch, an intended opening. |
| `o` or `O` | The same, alone in a piece that's cut all round, such as a hole that's too narrow for `open`. |
| `open: top, front` | On a line of its own, whole sides that are meant to be open. |
| `# words` | On a line of its own, a comment. |

Outside wording, a no-break space is just a space, so a drawing can be pasted from a page or an e-mail.

## Wording
Put a label's wording in double quotes, which pair up from the left of each line. It may have any
characters that are one column wide:

                +-------------------+
                |                   |
                |  "2+1 free" lid ^ |
                |                   |
                +...................+
                |      front ^      |
                |    "Vitamin V"    |
                |  "Price: 2.99"    |
        +-------+...................+-------+
        |       :                   :       |
        |   <   :       base        :   >   |
        |       :                   :       |
        +-------+...................+-------+
                |                   |
                | "salt  /  lime" v |
                |                   |
                +-------------------+

[Its report](test/golden/worded-box.out) shows the wording in one place, just as you wrote it:

    Panels
      1 lid    5 x 2  line 2, column 15   faces the top     "2+1 free"
      2 front  5 x 2  line 6, column 15   faces the front   "Vitamin V" "Price: 2.99"
      3        2 x 2  line 10, column 7   faces the left
      4 base   5 x 2  line 10, column 15  faces the bottom
      5        2 x 2  line 10, column 35  faces the right
      6        5 x 2  line 14, column 15  faces the back    "salt  /  lime"

Nothing in wording makes a line, an arrow, a glue tab, a header, a step, a base, a front or an opening.
It isn't part of the name, so panel 2 is still `front`, for `--base` and `--front` too. Like other
writing, it makes a piece a panel, even one that also says `open`, and it's refused outside the pattern.

A quote straight after a digit, or a fraction such as `½`, is an inch mark. It's part of its word and
never begins wording, so `| 12" pizza : 9½" deep |` is two names and a fold. It still ends wording that
has begun, as in `"No. 1"`. A quote with no partner on its line is part of a word too.

A forgotten quote could hide a line, as in `| "Fresh ^  : "Tasty" ^ |`. So a drawing is refused if its
wording has a `|`, `:` or `~` just where that would be an upright line, and the very next line above or
below has a `+` or the same sign there, outside wording. If the sign is meant as wording, move it along
by a column. Any other such sign is wording, so `"Price: 2.99"` works with its colon on the grid.

## Headers and windows
Write `header` in each wall that stands taller than the rest:

    open: top
        +---+---------------+---+
        |tab:    front ^    :tab|
        +---+...............+---+
        |   :               :   |
        | < :     base      : > |
        |   :               :   |
        +---+...............+---+
        |tab:               :tab|
        +---+               +---+
            |               |
            |   header v    |
            |               |
            |               |
            |               |
            +---------------+

[Its report](test/golden/counter-display.out) begins:

    This carton folds, with no problems.
    Finished size: 4 wide x 2 deep x 4 high
    Body: 4 wide x 2 deep x 1 high

The body is as high as the highest panel that's neither a header nor a glue tab. Its sides are
the ones that are checked, and that `open:` lines name, so the air beside a header needs no marking.

A window is a blank piece that's cut from inside one panel. If it ends up off the body's sides, as in
a header or a sunken lid, it's a problem unless other card covers it or you write `open` or `o` in it:

    Uncovered area: 1 x 1 cut out of panel 1 lid at line 5, column 15.

## Stepped displays
Draw a reverse fold wherever the print is on the inside of the bend, as at the foot of a riser, and
write `step` in each lower tier. This one has two tiers, and a header that rises from the lid to face
the shopper:

            +---------------+
            |               |
            |   header ^    |
            |               |
            +~~~~~~~~~~~~~~~+
            |     lid ^     |
            +...............+
            |    riser ^    |
            +~~~~~~~~~~~~~~~+
            |               |
            |    step ^     |
            |               |
        +---+...............+---+
        |tab:    front ^    :tab|
        +---+...............+---+
        |   :               :   |
        |   :               :   |
        |   :     base      :   |
    +---+   :               :   +---+
    |  <    :               :    >  |
    +---+---+...............+---+---+
        |tab:               :tab|
        |   :    back v     :   |
        |   :               :   |
        +---+               +---+
            |               |
            |    header     |
            |               |
            +---------------+

[Its report](test/golden/tiered-display.out) begins:

    This carton folds, with no problems.
    Finished size: 4 wide x 3 deep x 4 high
    Body: 4 wide x 3 deep x 2 high
    Step: panel 4 step, 1 high

The body loses everything straight above a step, though the `Body:` line ignores that. A side is all
of the body's surface that faces that way, so the top includes the steps and the front includes the
risers, and `open: front` marks the risers too. A hole that's further in than its side would be
without steps says by how many squares:

    Uncovered area: 1 x 1 on the front, set in 3, from column 4, row 1 of its view.

Each view looks straight in through the air, so the front's shows risers and headers, and the top's
shows steps. A hole is listed even if something hides it there. A panel that's seen from its unprinted
side says `plain` in place of its name. That isn't a problem, but it shows a header that faces away.

## Limits
Because of these, a carton can pass though it has a fault:

1. Only the finished shape is checked, and not the order of the folds or of layers that overlap. So a
   carton can pass though it can't be made, as when a strip lies against a panel and then comes out on
   its other side, or winds round twice with both ends tucked inside. If the report lists overlaps,
   fold the pattern in paper too.
2. A label with no arrow isn't checked, even if it has wording, and one on a lid or a step is checked
   only if a panel is the front. Draw an arrow in each printed panel, and name one wall `front`.
3. A forgotten quote can still hide an arrow, or a line with no `+` at its ends. Put `+` at every
   corner, and check the wording under `Panels`.
4. Off the body's sides, only windows inside one panel are looked for. A notch in a panel's edge, a
   hole that crosses a fold, or a sunken lid that's too short isn't noticed there. For a sunken lid,
   write `step` in it and leave `top` out of the `open:` line. The lid is then part of the body's top,
   and every hole in that is looked for. For a header, look at its view.
5. The hole that a tongue leaves in a sunken lid isn't noticed either. That's where a piece is cut on
   three sides and folded down. To have it listed, make the lid a step in the same way.

Because of these, a good carton can be reported as faulty:

6. Curly quotes don't make wording. They're part of a name, so `“Super glue”` makes a wall a glue tab.
   Type straight ones, as in `"Super glue"`.
7. Wording can't run on to a second line. `"Now with` above `extra glue"` is a name too, and makes a
   glue tab. Give each line its own pair of quotes: `"Now with"` above `"extra glue"`.
8. A step counts as its whole rectangle, the smallest one that holds it. So the corner that an L-shaped
   step leaves out is a hole at the step's height, even if something taller stands there. Make such a
   tier from several rectangular steps, each on a fold of its own.
9. A window that cuts a step in two leaves two steps, even if it's marked as open. The body rises to
   its full height between them, so areas are listed there that are really in the air. Make the window
   shallower than the step, so that a strip of card at least one square deep joins the two parts.

## What's proved
`stet prove` proves these rules for every run that gives a report. They take it as given which panels
are glue tabs, which say `header` or `step`, and which way each arrow was drawn, since reading words and
arrows is only tested.

A carton passes just when no fault is listed. So one that passes has no loose panel, no unsupported tab,
and no unmarked hole in the surface of its body. Each window that was found, other than in a tab, is
covered or is on a part of that surface that's marked as open.

### Reading the drawing
- Outside wording, there's a fold just where you drew dots on the grid, a reverse fold just where you
  drew `~`, and a cut just where you drew a solid line.
- Quotes pair up from the left of each line, but an inch mark never begins a pair. Nothing between a
  pair is read as a cut or a fold.
- Quotes never hide an upright line that runs into a `+`, or that carries on outside wording on the
  next line.
- A whole side is marked as open just when an `open:` line names it, with plain or no-break spaces.
- Each panel is just the squares that its lines enclose, with just those lines as its borders. It has
  just the arrows that were read in it, and the wording that was read there, in order.
- Each panel has a fold or some writing, and no square with a fold or writing is dropped.
- An opening says `open` and nothing else, or `o` and nothing else if it's cut all round. No panel does.

### Folding
- The base isn't a tab, and lies print down. A panel that the report gives as the front faces the front.
- A guessed base doesn't lay the panel named `front` flat, unless the carton tears.
- Any two points on a panel stay as far apart as they were drawn.
- A cut is never bent: only panels that folds join to the base are part of the carton.
- Each of their folds is a right angle, bent the way that it's drawn, or else one that isn't is reported
  as a tear. That's checked on every run, and the check is proved right.

### The shape of a carton that doesn't tear
- No panel but a glue tab sticks out of the finished size, and one reaches each side of it.
- The body is the finished size with its top lowered to the highest panel that's neither a header nor a
  glue tab, unless that leaves no height.
- The steps are just the panels, other than tabs, that say `step` and face the top above the body's
  bottom. The body loses just what's straight above each step's rectangle.
- A drawn opening never excuses more squares than it has. Each lies where it would if it carried
  straight on from a panel beside the opening, or hung from that panel by their fold.

### The faults of a carton that doesn't tear
- A panel is listed as loose just when no folds join it to the base. It then adds nothing to the size,
  covers nothing, and has its arrows and windows left unchecked.
- A glue tab is listed just when some square of it isn't against a panel other than a tab, and with the
  number of such squares.
- A square of the body's surface, steps and risers included, is listed just when no panel other than a
  tab is on it, and it isn't marked as open.
- Each uncovered area is one whole hole in one plane, with how far that's set in. It's called an open
  side just when it's all of its side.
- A window that was found is listed as "cut out of" its panel just when a square of it ends up off the
  body's sides, with no panel other than a tab on it. Windows in tabs aren't listed.
- An arrow is listed just when it ends up upside down or sideways on a wall, or on a lid or a step if
  the report gives a panel as the front.

### The report
- It begins with the right verdict, the size, the body if it's lower, each step's height, the base and
  the front. Then each listed fault has one line, with the right panel, side, place and number of
  squares.
- In a carton that doesn't tear, a seam's edges meet along its whole length. Wherever two edges meet
  there's just one seam, unless one is a cut that's hidden behind another panel.
- When the flat pattern is lettered, each seam's letter is written in full at each of its edges, and
  there's no other capital from A to Z. No two seams have the same letter.

## What's only tested
- It's only tested that a run doesn't crash, that a good drawing isn't refused, that the command joins
  the proved parts together rightly, and that it gives the right exit code.
- In reading the drawing, the tests alone cover splitting the text into rows, finding the first corner,
  reading words and arrows, and which characters are digits or fractions. They alone cover the place
  that's given for a hidden line, and that no-break spaces change nothing else outside wording.
- It's only tested that wording never changes a panel's name, its kind or its arrows, and that it's read
  and shown as you wrote it.
- It's only tested that the base and the front are the panels that you chose, by name or by number, and
  that a carton is said to tear only if there's no way to fold it.
- It's only tested that naming a header or a step changes nothing about the size, the folds, the tabs or
  the labels.
- Finding the windows, and which panel each is cut from, is only tested. So is which panel an opening
  follows where they disagree, that it stops at a fold, and that it stays in the air above a step.
- Overlaps, which of two overlapping panels hides the other, panels that pass through each other and the
  views are only tested.
- In the report, the tests alone cover each panel's name and number, the list of cut-out pieces, the rows
  under "Matching edges", the order of the areas and the windows, and that no fault is listed twice.
- It's only tested that the flat pattern is lettered with this carton's seams and printed that way, that
  its lines and captions are right, and that those have no capitals of other alphabets.

`stet test --scripts` runs the tests. Besides samples whose whole reports are compared, they try:
- Boxes with known faults, unfolded at random, with windows, slits, openings, tabs and a chosen front.
- Random cartons with odd-shaped panels, which a plain model folds too (src/sketches.tests). Their size,
  body, steps, problems, overlaps, letters and views are read back from the report and compared. Some
  are displays, with headers and with windows that touch each other, an opening or a tongue. Some have
  reverse folds and steps, and the model builds their bodies out of cubes.
- Marked windows cut through the folds of random strips, and random cartons drawn the other way up.
  Neither may change what's uncovered.
- Random cartons with keywords, lines and arrows in their wording, which may change only its own column,
  unless it carries on a line and is refused. Others have sizes in inches all over them.
- The samples, some of them damaged, with no-break spaces put in at random.
- Every symbol in Unicode, in place of a line or an arrow. Below U+20000, every letter in a name, and
  every one-column character in wording.
- All 216 shapes of six squares, and a staircase of 300 steps.
