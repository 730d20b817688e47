This carton folds, with 1 problem.
Finished size: 3 wide x 3 deep x 1 high
Base: panel 8 base
Front: panel 5 front

Problems
  Misplaced glue tab: panel 6 tab doesn't land on any panel.

Panels
  1 tab      3 x 1  line 4, column 11   faces the top
  2 divider  3 x 1  line 6, column 11   faces the back
  3 ledge    3 x 1  line 8, column 11   faces the top
  4 tab      1 x 1  line 10, column 7   faces the left
  5 front    3 x 1  line 10, column 11  faces the front
  6 tab      1 x 1  line 10, column 23  faces the left
  7          1 x 3  line 12, column 7   faces the left
  8 base     3 x 3  line 12, column 11  faces the bottom
  9          1 x 3  line 12, column 23  faces the right
  10 back    3 x 1  line 18, column 11  faces the back

Overlaps
  1 tab and 8 base: 3 squares
  4 tab and 7: 1 square

Matching edges
  A  1 long  3 ledge = 7
  B  1 long  3 ledge = 9
  C  1 long  fold of 4 tab and 5 front = 7
  D  1 long  fold of 5 front and 6 tab = 9
  E  1 long  7 = 10 back
  F  1 long  9 = 10 back

Sides, seen from outside (# is uncovered)
  front            right            back             left
  +-----------+    +-----------+    +-----------+    +-----------+
  | 5 front ^ |    |    9 ^    |    |  10 back  |    |    7 ^    |
  +-----------+    +-----------+    +-----------+    +-----------+

  top              bottom
  +-----------+    +-----------+
  |           |    |           |
  |   open    |    |           |
  |           |    |  8 base   |
  +-----------+    |           |
  | 3 ledge ^ |    |           |
  +-----------+    +-----------+

Flat pattern (edges with the same letter meet)
      +-----------+
      |   1 tab   |
      +~~~~~~~~~~~+
      | 2 divider |
      +...........+
      A 3 ledge ^ B
  +---+...........+---+
  | 4 C 5 front ^ D 6 |
  +-/C+...........+-/D+
  A   :           :   B
  |   :           :   |
  |7 <:  8 base   :9 >|
  |   :           :   |
  |   :           :   |
  +-E-+...........+-F-+
      E  10 back  F
      +-----------+
