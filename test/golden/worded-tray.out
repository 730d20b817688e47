This carton folds, with 2 problems.
Finished size: 5 wide x 2 deep x 2 high
Base: panel 4 base
Front: the side on the base's upper edge (choose another with --front)

Problems
  Misplaced glue tab: panel 1 tab has no panel behind 2 of its 6 squares.
  Upside-down label: the ^ on panel 6 ends up on the back, pointing to the bottom.

Panels
  1 tab   3 x 2  line 3, column 3    faces the left    "glue here"
  2       5 x 2  line 3, column 15   faces the front   "Super glue"
  3       2 x 2  line 7, column 7    faces the left
  4 base  5 x 2  line 7, column 15   faces the bottom
  5       2 x 2  line 7, column 35   faces the right
  6       5 x 2  line 11, column 15  faces the back    "Tab cola"

Overlaps
  1 tab and 3: 4 squares

Matching edges
  A  2 long  fold of 1 tab and 2 = 3
  B  2 long  2 = 5
  C  2 long  3 = 6
  D  2 long  5 = 6

Sides, seen from outside (# is uncovered)
  front                    right        back                     left
  +-------------------+    +-------+    +-------------------+    +-------+
  |                   |    |       |    |                   |    |       |
  |        2 ^        |    |  5 ^  |    |        6 v        |    |  3 ^  |
  |                   |    |       |    |                   |    |       |
  +-------------------+    +-------+    +-------------------+    +-------+

  top                      bottom
  +-------------------+    +-------------------+
  |                   |    |                   |
  |       open        |    |      4 base       |
  |                   |    |                   |
  +-------------------+    +-------------------+

Flat pattern (edges with the same letter meet)
  +-----------+-------------------+
  |           A                   B
  |   1 tab   :        2 ^        |
  |           :                   |
  +---+-/A----+...................+-----B-+
      |       :                   :       |
      |  3 <  :      4 base       :  5 >  |
      |       :                   :       |
      +-C-----+...................+-D-----+
              |                   D
              |        6 ^        |
              C                   |
              +-------------------+
