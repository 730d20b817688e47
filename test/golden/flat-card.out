This carton folds, with 3 problems.
Finished size: 3 wide x 3 deep x 0 high
Base: panel 1 (the largest panel; choose another with --base)
Front: the side on the base's upper edge (choose another with --front)

Problems
  Flat: no wall stands up from the base.
  Uncovered area: 1 x 1 on the top, from column 2, row 2 of its view.
  Uncovered area: 1 x 1 on the bottom, from column 2, row 2 of its view.

Panels
  1  8 squares within 3 x 3  line 2, column 3  faces the bottom  "Sale"

Cut out
  1 x 1 at line 4, column 7

Sides, seen from outside (# is uncovered)
  top              bottom
  +-----------+    +-----------+
  |  1 plain  |    |    1 ^    |
  |   +---+   |    |   +---+   |
  |   |###|   |    |   |###|   |
  |   +---+   |    |   +---+   |
  |           |    |           |
  +-----------+    +-----------+

Flat pattern (edges with the same letter meet)
  +-----------+
  |    1 ^    |
  |   +---+   |
  |   |   |   |
  |   +---+   |
  |           |
  +-----------+
