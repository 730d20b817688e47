This carton folds, with 2 problems.
Finished size: 6 wide x 1 deep x 3 high
Body: 6 wide x 1 deep x 1 high
Base: panel 2 base
Front: panel 1 front

Problems
  Uncovered area: 1 x 1 cut out of panel 3 12" header 6" 9½" at line 9, column 11.
  Upside-down label: the ^ on panel 3 12" header 6" 9½" ends up on the back, pointing to the bottom.

Panels
  1 front              6 x 1                    line 3, column 3  faces the front
  2 base               6 x 1                    line 5, column 3  faces the bottom
  3 12" header 6" 9½"  17 squares within 6 x 3  line 7, column 3  faces the back    "No. 1"

Cut out
  1 x 1 at line 9, column 11

Sides, seen from outside (# is uncovered)
  front                        right    back                         left
  +-----------------------+    +---+    +-----------------------+    +---+
  |        3 plain        |    |   |    | 3 12" header 6" 9½" v |    |   |
  |       +---+           |    |   |    |           +---+       |    |   |
  |       |###|           |    | o |    |           |###|       |    | o |
  +-------+---+-----------+    |   |    |           +---+       |    |   |
  |       1 front ^       |    |   |    |                       |    |   |
  +-----------------------+    +---+    +-----------------------+    +---+

  top                          bottom
  +-----------------------+    +-----------------------+
  |         open          |    |        2 base         |
  +-----------------------+    +-----------------------+

Flat pattern (edges with the same letter meet)
  +-----------------------+
  |       1 front ^       |
  +.......................+
  |        2 base         |
  +.......................+
  | 3 12" header 6" 9½" ^ |
  |       +---+           |
  |       |   |           |
  |       +---+           |
  |                       |
  +-----------------------+
