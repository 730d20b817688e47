This carton folds, with no problems.
Finished size: 3 wide x 3 deep x 1 high
Base: panel 6 base
Front: the side on the base's upper edge (choose another with --front)

Panels
  1 front 6"  3 x 1  line 3, column 3   faces the front
  2 side 4"   3 x 1  line 3, column 15  faces the right
  3 back 6"   3 x 1  line 3, column 27  faces the back
  4 side 4"   3 x 1  line 3, column 39  faces the left
  5 tab       1 x 1  line 3, column 51  faces the front
  6 base      3 x 3  line 5, column 3   faces the bottom

Overlaps
  1 front 6" and 5 tab: 1 square

Matching edges
  A  1 long  1 front 6" = fold of 4 side 4" and 5 tab
  B  3 long  2 side 4" = 6 base
  C  3 long  3 back 6" = 6 base
  D  3 long  4 side 4" = 6 base

Sides, seen from outside (# is uncovered)
  front            right            back             left
  +-----------+    +-----------+    +-----------+    +-----------+
  |    1 ^    |    |2 side 4" ^|    |3 back 6" ^|    |4 side 4" ^|
  +-----------+    +-----------+    +-----------+    +-----------+

  top              bottom
  +-----------+    +-----------+
  |           |    |           |
  |           |    |           |
  |   open    |    |  6 base   |
  |           |    |           |
  |           |    |           |
  +-----------+    +-----------+

Flat pattern (edges with the same letter meet)
  +-----------+-----------+-----------+-----------+---+
  A    1 ^    :2 side 4" ^:3 back 6" ^:4 side 4" ^A 5 |
  +...........+-----B-----+-----C-----+-----D-----+---+
  |           |
  |           |
  D  6 base   B
  |           |
  |           |
  +-----C-----+
