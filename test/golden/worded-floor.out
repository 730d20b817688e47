This carton folds, with no problems.
Finished size: 5 wide x 2 deep x 1 high
Base: panel 3 floor
Front: panel 5 face

Panels
  1 back   5 x 1  line 3, column 7   faces the back    "No. 1"
  2        1 x 2  line 5, column 3   faces the right
  3 floor  5 x 2  line 5, column 7   faces the bottom  "Made in UK"
  4        1 x 2  line 5, column 27  faces the left
  5 face   5 x 1  line 9, column 7   faces the front   "A = 10"

Matching edges
  A  1 long  1 back = 2
  B  1 long  1 back = 4
  C  1 long  2 = 5 face
  D  1 long  4 = 5 face

Sides, seen from outside (# is uncovered)
  front                    right        back                     left
  +-------------------+    +-------+    +-------------------+    +-------+
  |     5 face ^      |    |  2 ^  |    |     1 back ^      |    |  4 ^  |
  +-------------------+    +-------+    +-------------------+    +-------+

  top                      bottom
  +-------------------+    +-------------------+
  |                   |    |                   |
  |       open        |    |      3 floor      |
  |                   |    |                   |
  +-------------------+    +-------------------+

Flat pattern (edges with the same letter meet)
      +-------------------+
      A     1 back ^      B
  +-A-+...................+-B-+
  |   :                   :   |
  |2 <:      3 floor      :4 >|
  |   :                   :   |
  +-C-+...................+-D-+
      C     5 face v      D
      +-------------------+
