This carton folds, with 2 problems.
Finished size: 3 wide x 3 deep x 2 high
Step: panel 4 step, 1 high
Base: panel 8 base
Front: panel 7 front

Problems
  Open side: nothing covers the right (5 squares within 3 x 2).
  Uncovered area: 1 x 1 on the back, set in 2, from column 1, row 1 of its view.

Panels
  1 back   3 x 2  line 4, column 3   faces the back
  2 rim    3 x 1  line 8, column 3   faces the top
  3 inner  3 x 1  line 10, column 3  faces the front
  4 step   3 x 1  line 12, column 3  faces the top
  5 inner  2 x 1  line 14, column 3  faces the back
  6 rim    3 x 1  line 16, column 3  faces the top
  7 front  3 x 2  line 18, column 3  faces the front
  8 base   3 x 3  line 22, column 3  faces the bottom

Matching edges
  A  3 long  1 back = 8 base

Sides, seen from outside (# is uncovered)
  front            right            back             left
  +-----------+    +---+---+---+    +-----------+    +-----------+
  |           |    |###| o |###|    |           |    |           |
  | 7 front ^ |    |###+---+###|    |  1 back   |    |   open    |
  |           |    |###########|    |           |    |           |
  +-----------+    +-----------+    +-----------+    +-----------+

  top              bottom
  +-----------+    +-----------+
  |   2 rim   |    |           |
  +-----------+    |           |
  |  4 step   |    |  8 base   |
  +-----------+    |           |
  |   6 rim   |    |           |
  +-----------+    +-----------+

Flat pattern (edges with the same letter meet)
  +-----A-----+
  |           |
  |  1 back   |
  |           |
  +...........+
  |   2 rim   |
  +...........+
  |  3 inner  |
  +~~~~~~~~~~~+
  |  4 step   |
  +~~~~~~~+---+
  |5 inner|
  +.......+---+
  |   6 rim   |
  +...........+
  |           |
  | 7 front ^ |
  |           |
  +...........+
  |           |
  |           |
  |  8 base   |
  |           |
  |           |
  +-----A-----+
