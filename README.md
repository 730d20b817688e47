# Will This Carton Fold

Reads a flat carton drawn with cut and fold lines, folds it around its base, and reports open sides,
misplaced glue tabs and upside-down labels. It also prints the finished size, the panels that
overlap, a view of each side, and the flat pattern with matching edges lettered.

    stet build                        # writes tmp/main
    tmp/main examples/tea-box.txt
    tmp/main examples/tea-box.txt --base back --front lid
    tmp/main < examples/counter-tray.txt

It exits with 0 if the carton has no problems, 1 if it has some, 2 if the drawing or the command
line can't be used, and 3 if the report couldn't be written.

## Drawing a carton
Draw the printed side, on a grid whose squares are **4 columns wide and 2 lines tall**. Sizes are
counted in squares. This is examples/counter-tray.txt:

    # An open tray with three mistakes.
    open: top
            +-----------+
            |  front ^  |
    +-------+...........+-------+
    |       :           :       |
    |   <   :   base    :   >   |
    |       :           :       |
    +.......+...........+.......+
    |  tab  |           |       |
    +-------+  offer ^  +  tab  |
            |           |       |
            +-----------+       |
                        |       |
                        |       |
                        |       |
                        +-------+

[Its report](test/golden/counter-tray.out) begins:

    This carton folds, with 3 problems.
    Finished size: 3 wide x 2 deep x 2 high
    Base: panel 3 base
    Front: panel 1 front

    Problems
      Uncovered area: 3 x 1 on the front, from column 1, row 1 of its view.
      Misplaced glue tab: panel 7 tab has no panel behind 2 of its 8 squares.
      Upside-down label: the ^ on panel 6 offer ends up on the back, pointing to the bottom.

| Draw | For |
|-|-|
| `---` or `\|` | A cut. Put `+` at corners. A blank piece that's cut all round drops out. |
| `...` or `:` | A right-angle fold, away from the printed side. |
| `^` `>` `v` `<` | Where the top of a panel's printing is. Keep `v` apart from words. |
| Any words | The panel's name. With `tab` or `glue` among them, it's a glue tab. |
| `base` or `bottom` | As a whole name, the panel that it stands on. Without one, that's the largest. |
| `front` | As a whole name, the wall that faces the front. |
| `open` | Alone in a window or a closed-off notch, an intended opening. |
| `open: top, front` | On a line of its own, whole sides that are meant to be open. |
| `# words` | On a line of its own, a comment. |

`--base` and `--front` override the drawing, and take a panel's name or its number in the report.
In the lettered pattern, a cut between two panels has a letter for each: `A|B` for left and right,
and `A/B` for above and below.

## What's proved, and what's tested
Proved, for any set of panels:
- Wherever a panel is put, any two points on it stay as far apart as they were drawn.
- No panel gets a place in the carton unless dotted lines join it to the base.
- Every dotted line between panels of the carton is a right-angle fold, or else the carton is
  reported as tearing. This one is checked on every run, and the check is proved exact.

And for a carton that doesn't tear:
- A panel that gets no place is reported.
- A glue tab is reported just when some square of it isn't against a panel other than a tab.
- A square of any of the six sides is listed just when no panel other than a tab is on it, and it
  isn't marked as open. Measuring the box that gives those sides, and working out where a drawn
  opening lands, are only tested.
- An arrow on a wall is reported as upside down just when it points down, and as sideways just when
  it's level. Arrows on the lid are only tested.
- The edges of a seam touch at the place where they're lettered. Finding every seam, and its length,
  is only tested.
- The list of problems is as long as the list of faults, and a carton passes just when there are none.

Only tested: reading the drawing into panels, choosing the base and the front, the finished size,
overlaps, panels that pass through each other, the pictures, and the report's words. The tests
include boxes with known faults that are unfolded at random, and all 216 shapes of six squares.
