This carton folds, with no problems.
Finished size: 5 wide x 2 deep x 2 high
Base: panel 4 base
Front: panel 2 front

Panels
  1 lid    5 x 2  line 2, column 15   faces the top     "2+1 free"
  2 front  5 x 2  line 6, column 15   faces the front   "Vitamin V" "Price: 2.99"
  3        2 x 2  line 10, column 7   faces the left
  4 base   5 x 2  line 10, column 15  faces the bottom
  5        2 x 2  line 10, column 35  faces the right
  6        5 x 2  line 14, column 15  faces the back    "salt  /  lime"

Matching edges
  A  5 long  1 lid = 6
  B  2 long  1 lid = 3
  C  2 long  1 lid = 5
  D  2 long  2 front = 3
  E  2 long  2 front = 5
  F  2 long  3 = 6
  G  2 long  5 = 6

Sides, seen from outside (# is uncovered)
  front                    right        back                     left
  +-------------------+    +-------+    +-------------------+    +-------+
  |                   |    |       |    |                   |    |       |
  |     2 front ^     |    |  5 ^  |    |        6 ^        |    |  3 ^  |
  |                   |    |       |    |                   |    |       |
  +-------------------+    +-------+    +-------------------+    +-------+

  top                      bottom
  +-------------------+    +-------------------+
  |                   |    |                   |
  |      1 lid ^      |    |      4 base       |
  |                   |    |                   |
  +-------------------+    +-------------------+

Flat pattern (edges with the same letter meet)
          +---------A---------+
          B                   C
          |      1 lid ^      |
          |                   |
          +...................+
          D                   E
          |     2 front ^     |
          |                   |
  +-D-----+...................+-----E-+
  |       :                   :       |
  |  3 <  :      4 base       :  5 >  |
  B       :                   :       C
  +-F-----+...................+-G-----+
          |                   G
          |        6 v        |
          F                   |
          +---------A---------+
