# Will This Carton Fold

Reads a flat carton drawn with cut and fold lines, folds it around its base, and reports open sides,
misplaced glue tabs and upside-down labels. It also prints the finished size, the panels that
overlap, a view of each side, and the flat pattern with matching edges lettered.

    stet build                        # writes tmp/main
    tmp/main examples/tea-box.txt
    tmp/main examples/tea-box.txt --base back --front lid
    tmp/main < examples/counter-tray.txt

It exits with 0 if the carton has no problems, 1 if it has some, 2 if the drawing or the command
line can't be used, and 3 if the report couldn't be written.

## Drawing a carton
Draw the printed side, on a grid whose squares are **4 columns wide and 2 lines tall**. Sizes are
counted in squares. This is examples/counter-tray.txt:

    # An open tray with three mistakes.
    open: top
            +-----------+
            |  front ^  |
    +-------+...........+-------+
    |       :           :       |
    |   <   :   base    :   >   |
    |       :           :       |
    +.......+...........+.......+
    |  tab  |           |       |
    +-------+  offer ^  +  tab  |
            |           |       |
            +-----------+       |
                        |       |
                        |       |
                        |       |
                        +-------+

[Its report](test/golden/counter-tray.out) begins:

    This carton folds, with 3 problems.
    Finished size: 3 wide x 2 deep x 2 high
    Base: panel 3 base
    Front: panel 1 front

    Problems
      Uncovered area: 3 x 1 on the front, from column 1, row 1 of its view.
      Misplaced glue tab: panel 7 tab has no panel behind 2 of its 8 squares.
      Upside-down label: the ^ on panel 6 offer ends up on the back, pointing to the bottom.

| Draw | For |
|-|-|
| `---` or `\|` | A cut. Put `+` at corners. A blank piece that's cut all round drops out. |
| `...` or `:` | A right-angle fold, away from the printed side. |
| `^` `>` `v` `<` | Where the top of a panel's printing is. Keep `v` apart from words. |
| Words | The panel's name. With `tab` or `glue` among them, it's a glue tab. A sign that could be a line or an arrow is refused. |
| `base` or `bottom` | As a whole name, the panel that it stands on. Without one, that's the largest. |
| `front` | As a whole name, the wall that faces the front. |
| `open` | Alone in a window or a closed-off notch, an intended opening. |
| `open: top, front` | On a line of its own, whole sides that are meant to be open. |
| `# words` | On a line of its own, a comment. |

`--base` and `--front` override the drawing, and take a panel's name or its number in the report.
In the lettered pattern, a cut between two panels has a letter for each: `A|B` for left and right,
and `A/B` for above and below.

## What's proved, and what's tested
The proofs are about runs that give a report. That a run doesn't crash, and that a good drawing isn't
refused, are only tested.

| Proved | Only tested |
|-|-|
| **Lines.** There's a fold just where a row has dots on the grid, and a cut just where it has a solid line. A side is open just when an `open:` line names it. | Splitting the text into rows, finding the first corner, and reading words and arrows. |
| **Panels.** Each is just the squares that its lines enclose, with just those lines as its borders, and just the arrows that were read in it. It has a fold or some writing. An opening says `open` and nothing else. No square with a fold or writing is dropped. | A panel's name and number, whether it's a glue tab, and the list of cut-out pieces. |
| **Standing.** The base isn't a tab and lies print down. A panel that's given as the front in the report faces the front. | That they're the panels that you chose. |
| **Folding.** Any two points on a panel stay as far apart as they were drawn. No panel gets a place unless dotted lines join it to the base. Every dotted line between panels of the carton is a right-angle fold, or else a fold that isn't is reported as a tear. That's checked on every run, and the check is proved exact. | That a carton is only said to tear if there's no way to fold it. |

And for a carton that doesn't tear:

| Proved | Only tested |
|-|-|
| **Size.** No panel but a glue tab sticks out of the finished size, and one reaches each side of it. | |
| **Loose panels.** A panel is listed just when it gets no place. | |
| **Glue tabs.** A tab is listed just when some square of it isn't against a panel other than a tab, and with the number of such squares. | |
| **Uncovered areas.** A square of any of the six sides is listed just when no panel other than a tab is on it, and it isn't marked as open. Each area is all of one hole. | |
| **Openings.** Each square that an opening excuses has a drawn square of its own, put there by carrying on or turning from a panel beside that opening. | Which panel it follows where they disagree, and that it stops at a fold. |
| **Labels.** An arrow is listed just when it's upside down or sideways, on a wall or, with a chosen front, on a lid. | |
| **Seams.** A seam's edges meet along its whole length. Wherever two edges meet there's just one seam, unless one is a cut that's hidden behind another panel. | Which of two overlapping panels hides the other, and the rows under "Matching edges". |
| **Letters.** In the flat pattern's grid of characters, each seam's name is written in full at each of its edges, and there's no other capital from A to Z. No two seams have the same name. | That the grid is given the carton's seams and is printed, and its lines and captions, with other alphabets' capitals. |

It's also proved that the report begins with the verdict, the size, the base, the front and one line
for each listed fault, which gives that fault's own panel, side, place and number of squares. A carton
passes just when there are none, so one that passes has no loose panel, no unsupported tab, and no
unmarked hole in the six sides of its finished size. A hole in a panel that lies further in, such as a
lid below a header card, isn't looked for (NOTES.md).

Also only tested: overlaps, panels that pass through each other, the views, that no fault is listed
twice, that the command passes each step's result to the next, and the exit codes. The tests include:
- Boxes with known faults, unfolded at random, with windows, slits, openings, tabs and a chosen front.
- Random cartons with odd-shaped panels, which a plain model folds too (src/sketches.tests). Their size,
  problems, overlaps, letters and shaded holes are read back from the report and compared.
- Marked windows cut through the folds of random strips, and random cartons drawn the other way up.
  Neither may change what's uncovered.
- Every symbol in Unicode, in place of a line or an arrow.
- All 216 shapes of six squares.
