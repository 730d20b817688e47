This carton folds, with 2 problems.
Finished size: 3 wide x 1 deep x 1 high
Base: panel 4 table
Front: panel 2 front

Problems
  Misplaced glue tab: panel 3 gluetab doesn't land on any panel.
  Misplaced glue tab: panel 6 tabs doesn't land on any panel.

Panels
  1 GlueFlap  3 x 1  line 3, column 3   faces the top
  2 front     3 x 1  line 5, column 3   faces the front
  3 gluetab   2 x 1  line 5, column 15  faces the right
  4 table     3 x 1  line 7, column 3   faces the bottom
  5 tablets   3 x 1  line 9, column 3   faces the back
  6 tabs      2 x 1  line 9, column 15  faces the right
  7           3 x 1  line 11, column 3  faces the top     "gluetab"

Overlaps
  1 GlueFlap and 7: 3 squares
  3 gluetab and 6 tabs: 1 square

Matching edges
  A  3 long  fold of 1 GlueFlap and 2 front = 7
  B  1 long  3 gluetab = 7
  C  1 long  3 gluetab = 4 table

Sides, seen from outside (# is uncovered)
  front            right    back             left
  +-----------+    +---+    +-----------+    +---+
  | 2 front ^ |    | o |    |5 tablets ^|    | o |
  +-----------+    +---+    +-----------+    +---+

  top              bottom
  +-----------+    +-----------+
  |     7     |    |  4 table  |
  +-----------+    +-----------+

Flat pattern (edges with the same letter meet)
  +-----------+
  |1 glueflap |
  +.....A.....+-B-----+
  | 2 front ^ :   3   |
  +...........+-C-----+
  |  4 table  C
  +...........+-------+
  |5 tablets v:6 tabs |
  +...........+-------+
  |     7     B
  +-----A-----+
