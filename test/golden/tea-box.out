This carton folds, with no problems.
Finished size: 4 wide x 2 deep x 3 high
Base: panel 10 base
Front: panel 5 front

Panels
  1 tuck   4 x 1                    line 3, column 27   faces the front
  2 lid    4 x 2                    line 5, column 27   faces the top
  3 flap   2 x 1                    line 7, column 19   faces the top
  4 flap   2 x 1                    line 7, column 43   faces the top
  5 front  10 squares within 4 x 3  line 9, column 3    faces the front
  6 side   2 x 3                    line 9, column 19   faces the right
  7 back   4 x 3                    line 9, column 27   faces the back
  8 side   2 x 3                    line 9, column 43   faces the left
  9 tab    1 x 3                    line 9, column 51   faces the front
  10 base  4 x 2                    line 15, column 3   faces the bottom
  11 tab   2 x 1                    line 15, column 19  faces the bottom
  12 tab   4 x 1                    line 15, column 27  faces the bottom
  13 tab   2 x 1                    line 15, column 43  faces the bottom

Overlaps
  1 tuck and 5 front: 3 squares
  1 tuck, 5 front and 9 tab: 1 square
  2 lid and 3 flap: 2 squares
  2 lid and 4 flap: 2 squares
  5 front and 9 tab: 2 squares
  10 base and 11 tab: 1 square
  10 base, 11 tab and 12 tab: 1 square
  10 base and 12 tab: 2 squares
  10 base, 12 tab and 13 tab: 1 square
  10 base and 13 tab: 1 square

Matching edges
  A  4 long  fold of 1 tuck and 2 lid = 5 front
  B  2 long  2 lid = fold of 3 flap and 6 side
  C  2 long  2 lid = fold of 4 flap and 8 side
  D  3 long  5 front = fold of 8 side and 9 tab
  E  2 long  fold of 6 side and 11 tab = 10 base
  F  4 long  fold of 7 back and 12 tab = 10 base
  G  2 long  fold of 8 side and 13 tab = 10 base

Sides, seen from outside (# is uncovered)
  front                right        back                 left
  +---------------+    +-------+    +---------------+    +-------+
  |   5 front ^   |    |       |    |               |    |       |
  |   +-------+   |    | 6 ^   |    |               |    | 8 ^   |
  |   | open  |   |    | side  |    |   7 back ^    |    | side  |
  |   +-------+   |    |       |    |               |    |       |
  |               |    |       |    |               |    |       |
  +---------------+    +-------+    +---------------+    +-------+

  top                  bottom
  +---------------+    +---------------+
  |               |    |               |
  |    2 lid ^    |    |    10 base    |
  |               |    |               |
  +---------------+    +---------------+

Flat pattern (edges with the same letter meet)
                          +---------------+
                          |    1 tuck     |
                          +.....A.........+
                          B               C
                  +-------+    2 lid v    +-------+
                  |3 flap |               |4 flap |
  +---------A-----+.B.....+...............+.....C.+---+
  |   5 front ^   :       :               :       :   |
  |   +-------+   : 6 ^   :               : 8 ^   : 9 |
  D   | open  |   : side  :   7 back ^    : side  Dtab|
  |   +-------+   :       :               :       :   |
  |               :       :               :       :   |
  +...............+.E.....+.....F.........+.G.....+---+
  |              E|11 tab |    12 tab     |13 tab |
  |    10 base    +-------+---------------+-------+
  G               |
  +---------F-----+
