# Reviews

## 2027-01-09, of 33bfd0e
One small bug, which refuses a good drawing. I found no report that breaks the written rules.

### What I tried
- About 3,000 random cartons against a model of my own, with odd shapes, reverse folds, tabs, headers,
  steps, windows, and keywords and signs in wording. It agreed on the size, each panel's name, facing
  and wording, the number of uncovered squares on each side, the numbers of listed windows, tabs and
  labels, the collisions, the overlaps and the views' shading. It had no openings, and didn't check seams.
- 30,000 damaged copies of the sample drawings, some with `--base` or `--front`. None crashed, and
  about 2,600 got a report. With no pair of quotes on a line, each gave the same output as the build
  from before wording, but for the `~` in the message.
- By hand: openings, inch marks, curly quotes, wording on two lines, odd characters, CR LF, the same
  drawing twice, a report fed back in, an empty file, a folder, and odd values for `--base`.
- Large drawings. 40,000 panels, windows or pieces of wording each took under a second. A zigzag of
  3,000 panels took 7 s and 650 MB, for a report of 36 MB.

### Bug: a no-break space isn't a space in an `open:` line, or before a comment
**Input:** a drawing whose spaces are no-break spaces (U+00A0), as they can be if it's pasted from a
web page or an e-mail.

    sed 's/ /\xc2\xa0/g' examples/counter-tray.txt | tmp/main

**Right answer:** the usual report, test/golden/counter-tray.out, and exit 1. NOTES.md says "Outside
wording, a no-break space is a space", and that's the report if the `open:` line alone keeps its
plain space.

**What it did:** exit 2, with this, of a line that looks just like `open: top`:

    carton: line 2, column 6: expected a side: front, right, back, left, top or bottom

One no-break space after `top` does the same. One before `open:` is refused as off the grid, and one
before a comment's `#` with "begin a comment's line with #". A plain space may indent either line.

### For the owner to decide
These follow the written rules, but could hurt. The first four can end in "no problems" and exit 0.

1. **An inch mark can hide a fault.** NOTES.md asks about two that hide a fold. They can hide an arrow
   or a window too, and one inch mark is enough if there's wording later on its line. Take this tray:

       open: top, left, right
       +-------------------+
       |      front ^      |
       +...................+
       |       base        |
       +...................+
       | 12" back ^ "Fresh"|
       +-------------------+

   It passes, with a panel named `12 Fresh"` whose wording is `" back ^ "`. Without `"Fresh"`, its
   upside-down label is reported. And with `|  12"  |   |  9"   |` as its middle row, the window in
   item 2 becomes card, and the carton passes. Should a line with an odd number of quotes, three or
   more, be refused? Should a quote straight after a digit start wording at all?

2. **A window that's one square wide can't be marked as open,** since it has three columns and `open`
   needs four. So a header with a small hole to hang it by can never pass:

       open: top, left, right
       +-------------------+
       |      front ^      |
       +...................+
       |       base        |
       +...................+
       |     header v      |
       |       +---+       |
       |       |   |       |
       |       +---+       |
       |                   |
       +-------------------+

   `|open|` is refused as off the grid. `| o |`, which is how the report shows such an opening, is a
   loose panel. Typing `open` over the window's right side passes, but only because the window has
   become card, in a panel named `header open`. Should `o` mark an opening?

3. **Card can pass through an unbroken panel, if it lies against it on the way.** With `open: left,
   right`, draw a strip that's 3 wide, with panels of these lengths from the top down: `front` 1,
   `base` 3, `back` 1, `lid` 3, `tuck` 1, `foot` 2, `post` 1, `shelf` 1 and `header` 1. Make the last
   fold a reverse fold. The post stands inside the box and the header on top of it, with no slit in
   the lid, and it passes. With `header` 2 in place of the last three, it's a collision. NOTES.md says
   that the order of layers isn't checked. Should it be?

4. **A sunken lid that's too short passes,** as README.md warns. With `open: top, left, right`, the
   same kind of strip with `front` 2, `base` 3, `back` 2, `rim` 1, `drop` 1 and, after a reverse fold,
   `lid` 1 leaves a gap of 3 x 1 beside the lid that isn't listed. A window of that size would be.

5. **Curly quotes, and wording that runs on to a second line, are read as a name.** So `“Super glue”`
   still makes a wall a glue tab, and so does `"Now with` above `extra glue"`. The report shows it, as
   an open side and a misplaced tab, but doesn't say that the quotes are the cause.

## 2027-01-09, second review, of a2454c4
I looked where the first review didn't: seams, captions, openings, and odd ways to give a file. One
small bug, which can hide an upside-down label. The no-break space bug above hasn't been fixed.

### What I tried
- About 5,900 random cartons, each on a random base, with reverse folds, slits, tabs and holes, against
  a model of my own. It agreed on which ones tear, every row under "Matching edges", where each letter
  is in the flat pattern (243 went past Z), and each number, arrow and `plain` that a picture shows.
- About 40,000 unfolded boxes, before and after cutting out a rectangle or an L and marking it `open`,
  often across folds, cuts or tabs. None listed fewer uncovered squares afterward. 26 listed more, each
  with an odd opening across several panels. I didn't trace those through the rules.
- About 12,000 stepped displays, cut in the same way. They passed, except where the cut shrank a step's
  rectangle (item 1 below) or left a blank piece.
- The sample drawings cut short at every character. Each was refused, or gave the whole report.
- A link, a loop of links, a pipe, closed input and output, UTF-16, a byte order mark, CR alone, and a
  comment inside the pattern. Each was read rightly or refused.
- 300 steps with a marked slot 294 wide through them took 1.4 s, and 0.9 s without the slot.

### Bug: the circumflex `ˆ` passes for a name, so its label isn't checked
**Input:** this tray, whose last arrow is `ˆ` (U+02C6) and not `^`. They look almost the same, and some
keyboards type it when the accent key is pressed with no letter.

    open: top, left, right
    +-----------+
    |  front ^  |
    +...........+
    |   base    |
    +...........+
    |  offer ˆ  |
    +-----------+

**Right answer:** exit 2 at line 7, column 10, as `˄` and `∧` get. README.md says "A sign that could be
a line or an arrow is refused", and NOTES.md says the same. With `^`, the label is reported as upside down.

**What it did:** "This carton folds, with no problems", and exit 0, with a panel named `offer ˆ`. The
caron `ˇ` (U+02C7) passes too.

### For the owner to decide
These follow the written rules, but could hurt. Items 2 to 4 can end in "no problems" and exit 0.

1. **A marked window that's as deep as its step fails a good display.** This passes without the window:

       open: left, right
       +-----------------------+
       |          lid          |
       +.......................+
       |         riser         |
       +~~~~~~~+-------+~~~~~~~+
       | step  | open  | step  |
       +.......+-------+.......+
       |         front         |
       +.......................+
       |                       |
       |         base          |
       |                       |
       +.......................+
       |                       |
       |         back          |
       |                       |
       +-----------------------+

   With it, there are two steps, and the body rises to its full height between them. So two areas of
   2 x 1 are listed, on the front and the top, that are really in the air, and the front's view has `#`
   over a riser that's whole. Should an opening that carries on from a step count as part of it?

2. **A sunken lid can have a hole that isn't a window.** test/cartons/holed-lid.txt fails for its hole.
   Make the hole's lower edge a fold, so that the piece hangs down inside, and it passes, though goods
   fall through just the same:

       sed '6s/+---+/+...+/' test/cartons/holed-lid.txt | tmp/main

   README.md doesn't name that case. It does warn of a notch, and a hole that's cut right up to the
   lid's fold passes as one. Should every gap inside a sunken lid's rectangle be listed?

3. **`tabs`, `gluetab` and `GlueFlap` aren't glue tabs.** A flap that lands on nothing is reported if it's
   named `tab`, and passes under those names. Nothing in the report says which panels were taken as
   tabs. Should `Panels` show that?

4. **A label that isn't judged gets no mention,** as README.md warns. Wording with no arrow passes on a
   wall where it's upside down as typed. So does `lid ^` in examples/tea-box.txt, once `front` is renamed
   `face`. Should the report say which labels it didn't check?

5. **`base` wins over an earlier `bottom`.** NOTES.md says "If several panels are named `base`, `bottom`
   or `front`, the first in reading order is used", which can be read as choosing `bottom`. The `Base:`
   line shows the choice, so it may be only the sentence that needs changing.
