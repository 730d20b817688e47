This carton folds, with 4 problems.
Finished size: 4 wide x 3 deep x 2 high
Base: panel 6 base
Front: panel 4 front

Problems
  Uncovered area: 4 x 1 on the front, from column 1, row 1 of its view.
  Uncovered area: 2 x 1 on the right, from column 1, row 1 of its view.
  Uncovered area: 2 x 1 on the left, from column 2, row 1 of its view.
  Uncovered area: 4 x 2 on the top, from column 1, row 2 of its view.

Panels
  1 lid    4 x 1                   line 2, column 11   faces the top
  2        4 x 1                   line 4, column 11   faces the front   "<5% fat"
  3        4 x 2                   line 6, column 11   faces the top     "Step up"
  4 front  4 x 1                   line 10, column 11  faces the front
  5        4 squares within 2 x 3  line 12, column 7   faces the left
  6 base   4 x 3                   line 12, column 11  faces the bottom
  7        4 squares within 2 x 3  line 12, column 27  faces the right
  8 back   4 x 2                   line 18, column 11  faces the back

Matching edges
  A  4 long  1 lid = 8 back
  B  1 long  1 lid = 5
  C  1 long  1 lid = 7
  D  1 long  2 = 5
  E  1 long  2 = 7
  F  2 long  3 = 5
  G  2 long  3 = 7
  H  1 long  4 front = 5
  I  1 long  4 front = 7
  J  2 long  5 = 8 back
  K  2 long  7 = 8 back

Sides, seen from outside (# is uncovered)
  front                right            back                 left
  +---------------+    +-------+---+    +---------------+    +---+-------+
  |###############|    |#######|   |    |               |    |   |#######|
  +---------------+    +-------+   |    |   8 back ^    |    |   +-------+
  |   4 front ^   |    |    7 ^    |    |               |    |    5 ^    |
  +---------------+    +-----------+    +---------------+    +-----------+

  top                  bottom
  +---------------+    +---------------+
  |    1 lid ^    |    |               |
  +---------------+    |               |
  |###############|    |    6 base     |
  |###############|    |               |
  |###############|    |               |
  +---------------+    +---------------+

Flat pattern (edges with the same letter meet)
          +-----A---------+
          B    1 lid ^    C
          +...............+
          D      2 ^      E
          +~~~~~~~~~~~~~~~+
          F               G
          |      3 ^      |
          |               |
          +...............+
          H   4 front ^   I
      +-H-+...............+-I-+
      |   :               :   |
      |   :               :   |
      F   :    6 base     :   G
  +-D-+   :               :   +-E-+
  B  5 <  :               :  7 >  C
  +-J-----+...............+-K-----+
          |               K
          |   8 back v    |
          J               |
          +-----A---------+
