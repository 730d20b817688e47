This carton folds, with 4 problems.
Finished size: 4 wide x 4 deep x 2 high
Step: panel 3 step, 1 high
Base: panel 6 base
Front: panel 4 front

Problems
  Uncovered area: 1 x 1 on the front, set in 3, from column 4, row 1 of its view.
  Uncovered area: 1 x 1 on the right, from column 4, row 1 of its view.
  Uncovered area: 1 x 1 on the top, set in 1, from column 2, row 3 of its view.
  Upside-down label: the v on panel 2 riser ends up on the front, pointing to the bottom.

Panels
  1 lid    4 x 1                    line 2, column 15   faces the top
  2 riser  3 x 1                    line 4, column 15   faces the front
  3 step   11 squares within 4 x 3  line 6, column 15   faces the top
  4 front  4 x 1                    line 12, column 15  faces the front
  5        5 squares within 2 x 4   line 14, column 11  faces the left
  6 base   4 x 4                    line 14, column 15  faces the bottom
  7        1 x 4                    line 14, column 31  faces the right
  8 back   4 x 2                    line 22, column 15  faces the back

Cut out
  1 x 1 at line 8, column 19

Matching edges
  A  4 long  1 lid = 8 back
  B  1 long  1 lid = 5
  C  1 long  2 riser = 5
  D  3 long  3 step = 5
  E  3 long  3 step = 7
  F  1 long  4 front = 5
  G  1 long  4 front = 7
  H  2 long  5 = 8 back
  I  1 long  7 = 8 back

Sides, seen from outside (# is uncovered)
  front                right                back                 left
  +-----------+---+    +-----------+---+    +---------------+    +---+-----------+
  | 2 riser v |###|    |   open    |###|    |               |    |   |   open    |
  +-----------+---+    +-----------+---+    |    8 back     |    |   +-----------+
  |   4 front ^   |    |       7       |    |               |    |       5       |
  +---------------+    +---------------+    +---------------+    +---------------+

  top                  bottom
  +---------------+    +---------------+
  |     1 lid     |    |               |
  +---------------+    |               |
  |    3 step     |    |               |
  |   +---+       |    |    6 base     |
  |   |###|       |    |               |
  |   +---+       |    |               |
  |               |    |               |
  +---------------+    +---------------+

Flat pattern (edges with the same letter meet)
          +-----A---------+
          B     1 lid     |
          +...........+---+
          C 2 riser v |
          +~~~~~~~~~~~+---+
          |    3 step     |
          |   +---+       |
          D   |   |       E
          |   +---+       |
          |               |
          +...............+
          F   4 front ^   G
      +-F-+...............+-G-+
      |   :               :   |
      |   :               :   |
      D   :               :   E
      | 5 :    6 base     : 7 |
      |   :               :   |
  +-C-+   :               :   |
  B       :               :   |
  +-H-----+...............+-I-+
          |               I
          |    8 back     |
          H               |
          +-----A---------+
