This carton folds, with no problems.
Finished size: 3 wide x 1 deep x 2 high
Base: panel 6 base
Front: panel 4 front

Panels
  1 bottom  3 x 1  line 2, column 19  faces the top
  2 back    3 x 2  line 4, column 3   faces the back
  3         1 x 2  line 4, column 15  faces the left
  4 front   3 x 2  line 4, column 19  faces the front
  5         1 x 2  line 4, column 31  faces the right
  6 base    3 x 1  line 8, column 19  faces the bottom

Matching edges
  A  3 long  1 bottom = 2 back
  B  1 long  1 bottom = 3
  C  1 long  1 bottom = 5
  D  2 long  2 back = 5
  E  3 long  2 back = 6 base
  F  1 long  3 = 6 base
  G  1 long  5 = 6 base

Sides, seen from outside (# is uncovered)
  front            right    back             left
  +-----------+    +---+    +-----------+    +---+
  |           |    |   |    |           |    |   |
  | 4 front ^ |    |5 ^|    | 2 back ^  |    |3 ^|
  |           |    |   |    |           |    |   |
  +-----------+    +---+    +-----------+    +---+

  top              bottom
  +-----------+    +-----------+
  | 1 bottom  |    |  6 base   |
  +-----------+    +-----------+

Flat pattern (edges with the same letter meet)
                  +-----A-----+
                  B 1 bottom  C
  +-----A-----+-B-+...........+-C-+
  D           :   :           :   D
  | 2 back ^  :3 ^: 4 front ^ :5 ^|
  |           :   :           :   |
  +-----E-----+-F-+...........+-G-+
                  F  6 base   G
                  +-----E-----+
