This carton folds, with no problems.
Finished size: 5 wide x 2 deep x 1 high
Base: panel 3 base
Front: the side on the base's upper edge (choose another with --front)

Panels
  1 12" pizza  5 x 1  line 3, column 7   faces the front
  2            1 x 2  line 5, column 3   faces the left
  3 base       5 x 2  line 5, column 7   faces the bottom
  4            1 x 2  line 5, column 27  faces the right
  5 9" deep    5 x 1  line 9, column 7   faces the back

Matching edges
  A  1 long  1 12" pizza = 2
  B  1 long  1 12" pizza = 4
  C  1 long  2 = 5 9" deep
  D  1 long  4 = 5 9" deep

Sides, seen from outside (# is uncovered)
  front                    right        back                     left
  +-------------------+    +-------+    +-------------------+    +-------+
  |   1 12" pizza ^   |    |  4 ^  |    |    5 9" deep ^    |    |  2 ^  |
  +-------------------+    +-------+    +-------------------+    +-------+

  top                      bottom
  +-------------------+    +-------------------+
  |                   |    |                   |
  |       open        |    |      3 base       |
  |                   |    |                   |
  +-------------------+    +-------------------+

Flat pattern (edges with the same letter meet)
      +-------------------+
      A   1 12" pizza ^   B
  +-A-+...................+-B-+
  |   :                   :   |
  |2 <:      3 base       :4 >|
  |   :                   :   |
  +-C-+...................+-D-+
      C    5 9" deep v    D
      +-------------------+
