This carton folds, with 5 problems.
Finished size: 5 wide x 1 deep x 3 high
Base: panel 4 base
Front: the side on the base's upper edge (choose another with --front)

Problems
  Loose panel: no folds join panel 2 to the base.
  Uncovered area: 2 x 1 on the front, from column 2, row 2 of its view.
  Uncovered area: 1 x 2 on the right, from column 1, row 1 of its view.
  Uncovered area: 5 x 2 on the back, from column 1, row 1 of its view.
  Uncovered area: 1 x 2 on the left, from column 1, row 1 of its view.

Panels
  1       13 squares within 5 x 3  line 3, column 11   faces the front   "header" "base"
  2       2 x 1                    line 5, column 15   loose             "open"
  3       1 x 1                    line 9, column 7    faces the left
  4 base  5 x 1                    line 9, column 11   faces the bottom
  5       1 x 1                    line 9, column 31   faces the right
  6       5 x 1                    line 11, column 11  faces the back    "front"

Matching edges
  A  1 long  1 = 3
  B  1 long  1 = 5
  C  1 long  3 = 6
  D  1 long  5 = 6

Sides, seen from outside (# is uncovered)
  front                    right    back                     left
  +-------------------+    +---+    +-------------------+    +---+
  |        1 ^        |    |###|    |###################|    |###|
  |   +-------+       |    |###|    |###################|    |###|
  |   |#######|       |    |###|    |###################|    |###|
  |   +-------+       |    +---+    +-------------------+    +---+
  |                   |    |5 ^|    |        6 ^        |    |3 ^|
  +-------------------+    +---+    +-------------------+    +---+

  top                      bottom
  +-------------------+    +-------------------+
  |       open        |    |      4 base       |
  +-------------------+    +-------------------+

Flat pattern (edges with the same letter meet)
      +-------------------+
      |        1 ^        |
      |   +-------+       |
      |   |   2   |       |
      |   +-------+       |
      A                   B
  +-A-+...................+-B-+
  |3 <:      4 base       :5 >|
  +-C-+...................+-D-+
      C        6 v        D
      +-------------------+
