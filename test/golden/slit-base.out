This carton folds, with no problems.
Finished size: 3 wide x 3 deep x 1 high
Base: panel 1 base
Front: the side on the base's upper edge (choose another with --front)

Panels
  1 base  3 x 3  line 3, column 3   faces the bottom
  2       1 x 3  line 3, column 15  faces the right
  3       2 x 3  line 3, column 19  faces the top
  4       1 x 3  line 3, column 27  faces the left

Matching edges
  A  1 long  slit in 1 base = 4

Sides, seen from outside (# is uncovered)
  front            right            back             left
  +-----------+    +-----------+    +-----------+    +-----------+
  |   open    |    |     2     |    |   open    |    |   open    |
  +-----------+    +-----------+    +-----------+    +-----------+

  top              bottom
  +---+-------+    +-----------+
  |   |       |    |           |
  |   |       |    |           |
  | o |   3   |    |  1 base   |
  |   |       |    |           |
  |   |       |    |           |
  +---+-------+    +-----------+

Flat pattern (edges with the same letter meet)
  +-----------+---+-------+---+
  |  1 base   :   :       :   |
  |   +       :   :       :   |
  |   A       : 2 :   3   : 4 A
  |   +       :   :       :   |
  |           :   :       :   |
  +-----------+---+-------+---+
