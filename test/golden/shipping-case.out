This carton folds, with no problems.
Finished size: 4 wide x 2 deep x 2 high
Base: panel 10 flap
Front: panel 5 front

Panels
  1 flap   4 x 1  line 3, column 3   faces the top
  2 flap   2 x 1  line 3, column 19  faces the top
  3 flap   4 x 1  line 3, column 27  faces the top
  4 flap   2 x 1  line 3, column 43  faces the top
  5 front  4 x 2  line 5, column 3   faces the front
  6 end    2 x 2  line 5, column 19  faces the right
  7 back   4 x 2  line 5, column 27  faces the back
  8 end    2 x 2  line 5, column 43  faces the left
  9 tab    1 x 2  line 5, column 51  faces the front
  10 flap  4 x 1  line 9, column 3   faces the bottom
  11 flap  2 x 1  line 9, column 19  faces the bottom
  12 flap  4 x 1  line 9, column 27  faces the bottom
  13 flap  2 x 1  line 9, column 43  faces the bottom

Overlaps
  1 flap and 2 flap: 1 square
  1 flap and 4 flap: 1 square
  2 flap and 3 flap: 1 square
  3 flap and 4 flap: 1 square
  5 front and 9 tab: 2 squares
  10 flap and 11 flap: 1 square
  10 flap and 13 flap: 1 square
  11 flap and 12 flap: 1 square
  12 flap and 13 flap: 1 square

Matching edges
  A  4 long  1 flap = 3 flap
  B  1 long  1 flap = fold of 4 flap and 8 end
  C  1 long  1 flap = fold of 2 flap and 6 end
  D  1 long  fold of 2 flap and 6 end = 3 flap
  E  1 long  3 flap = fold of 4 flap and 8 end
  F  2 long  5 front = fold of 8 end and 9 tab
  G  1 long  fold of 6 end and 11 flap = 10 flap
  H  1 long  fold of 6 end and 11 flap = 12 flap
  I  1 long  fold of 8 end and 13 flap = 12 flap
  J  1 long  fold of 8 end and 13 flap = 10 flap
  K  4 long  10 flap = 12 flap

Sides, seen from outside (# is uncovered)
  front                right        back                 left
  +---------------+    +-------+    +---------------+    +-------+
  |               |    |  6 ^  |    |               |    |  8 ^  |
  |   5 front ^   |    |  end  |    |   7 back ^    |    |  end  |
  |               |    |       |    |               |    |       |
  +---------------+    +-------+    +---------------+    +-------+

  top                  bottom
  +---------------+    +---------------+
  |    3 flap     |    |    10 flap    |
  +---------------+    +---------------+
  |    1 flap     |    |    12 flap    |
  +---------------+    +---------------+

Flat pattern (edges with the same letter meet)
  +-----A---------+-------+---------A-----+-------+
  B    1 flap    C|2 flap |D   3 flap    E|4 flap |
  +...............+.C...D.+...............+.E...B.+---+
  F               :  6 ^  :               :  8 ^  F 9 |
  |   5 front ^   :  end  :   7 back ^    :  end  :tab|
  |               :       :               :       :   |
  +...............+.G...H.+...............+.I...J.+---+
  J    10 flap   G|11 flap|H   12 flap   I|13 flap|
  +-----K---------+-------+---------K-----+-------+
