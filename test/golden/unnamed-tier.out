This carton folds, with 4 problems.
Finished size: 4 wide x 3 deep x 4 high
Body: 4 wide x 3 deep x 2 high
Base: panel 9 base
Front: panel 6 front

Problems
  Uncovered area: 4 x 1 on the front, from column 1, row 3 of its view.
  Uncovered area: 2 x 1 on the right, from column 1, row 3 of its view.
  Uncovered area: 2 x 1 on the left, from column 2, row 3 of its view.
  Uncovered area: 4 x 2 on the top, from column 1, row 2 of its view.

Panels
  1 header  4 x 2                   line 3, column 15   faces the front
  2 lid     4 x 1                   line 7, column 15   faces the top
  3 riser   4 x 1                   line 9, column 15   faces the front
  4 shelf   4 x 2                   line 11, column 15  faces the top
  5 tab     1 x 1                   line 15, column 11  faces the left
  6 front   4 x 1                   line 15, column 15  faces the front
  7 tab     1 x 1                   line 15, column 31  faces the right
  8         4 squares within 2 x 3  line 17, column 11  faces the left
  9 base    4 x 3                   line 17, column 15  faces the bottom
  10        4 squares within 2 x 3  line 17, column 31  faces the right
  11 tab    1 x 2                   line 23, column 11  faces the left
  12 back   4 x 2                   line 23, column 15  faces the back
  13 tab    1 x 2                   line 23, column 31  faces the right

Overlaps
  5 tab and 8: 1 square
  7 tab and 10: 1 square
  8 and 11 tab: 2 squares
  10 and 13 tab: 2 squares

Matching edges
  A  4 long  fold of 1 header and 2 lid = 12 back
  B  1 long  2 lid = 8
  C  1 long  2 lid = 10
  D  1 long  3 riser = 8
  E  1 long  3 riser = 10
  F  2 long  4 shelf = 8
  G  2 long  4 shelf = 10
  H  1 long  fold of 5 tab and 6 front = 8
  I  1 long  fold of 6 front and 7 tab = 10
  J  2 long  8 = fold of 11 tab and 12 back
  K  2 long  10 = fold of 12 back and 13 tab

Sides, seen from outside (# is uncovered)
  front                right            back                 left
  +---------------+    +-----------+    +---------------+    +-----------+
  |               |    |           |    |               |    |           |
  |  1 header ^   |    |   open    |    |    1 plain    |    |   open    |
  |               |    |           |    |               |    |           |
  +---------------+    +-------+---+    +---------------+    +---+-------+
  |###############|    |#######|   |    |               |    |   |#######|
  +---------------+    +-------+   |    |   12 back ^   |    |   +-------+
  |   6 front ^   |    |   10 ^    |    |               |    |    8 ^    |
  +---------------+    +-----------+    +---------------+    +-----------+

  top                  bottom
  +---------------+    +---------------+
  |    2 lid ^    |    |               |
  +---------------+    |               |
  |###############|    |    9 base     |
  |###############|    |               |
  |###############|    |               |
  +---------------+    +---------------+

Flat pattern (edges with the same letter meet)
          +---------------+
          |               |
          |  1 header ^   |
          |               |
          +~~~~~A~~~~~~~~~+
          B    2 lid ^    C
          +...............+
          D   3 riser ^   E
          +~~~~~~~~~~~~~~~+
          F               G
          |   4 shelf ^   |
          |               |
      +---+...............+---+
      | 5 H   6 front ^   I 7 |
      +-/H+...............+-/I+
      |   :               :   |
      |   :               :   |
      F   :    9 base     :   G
  +-D-+   :               :   +-E-+
  B  8 <  :               : 10 >  C
  +-J-+---+...............+K/-+---+
      |11 :               K13 |
      |tab:   12 back v   :tab|
      |   J               :   |
      +---+-----A---------+---+
