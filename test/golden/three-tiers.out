This carton folds, with no problems.
Finished size: 3 wide x 7 deep x 3 high
Step: panel 4 Step 1, 1 high
Step: panel 6 step 2, 2 high
Base: panel 2 base
Front: panel 3

Panels
  1 side    11 squares within 7 x 3  line 4, column 3    faces the left
  2 base    7 x 3                    line 10, column 3   faces the bottom
  3         1 x 3                    line 10, column 31  faces the front
  4 Step 1  10 squares within 4 x 3  line 10, column 35  faces the top
  5         1 x 3                    line 10, column 51  faces the front
  6 step 2  2 x 3                    line 10, column 55  faces the top
  7         1 x 3                    line 10, column 63  faces the front
  8 lid     1 x 3                    line 10, column 67  faces the top
  9 side    11 squares within 7 x 3  line 16, column 3   faces the right

Matching edges
  A  1 long  1 side = 8 lid
  B  1 long  1 side = 7
  C  2 long  1 side = 6 step 2
  D  1 long  1 side = 5
  E  4 long  1 side = 4 Step 1
  F  1 long  1 side = 3
  G  1 long  3 = 9 side
  H  4 long  4 Step 1 = 9 side
  I  1 long  5 = 9 side
  J  2 long  6 step 2 = 9 side
  K  1 long  7 = 9 side
  L  1 long  8 lid = 9 side

Sides, seen from outside (# is uncovered)
  front            right                            back             left
  +-----------+    +-----------------------+---+    +-----------+    +---+-----------------------+
  |    7 ^    |    |                       |   |    |           |    |   |                       |
  +-----------+    |         open  +-------+   |    |           |    |   +-------+ open          |
  |    5 ^    |    |               |           |    |   open    |    |           |               |
  +-----------+    +---------------+           |    |           |    |           +---------------+
  |    3 ^    |    |         9 side ^          |    |           |    |         1 side ^          |
  +-----------+    +---------------------------+    +-----------+    +---------------------------+

  top              bottom
  +-----------+    +-----------+
  |   8 lid   |    |           |
  +-----------+    |           |
  |   6 ^     |    |           |
  |  step 2   |    |           |
  |           |    |           |
  +-----------+    |           |
  | 4 Step 1  |    |  2 base   |
  |   +---+   |    |           |
  |   |   |   |    |           |
  |   | o |   |    |           |
  |   |   |   |    |           |
  |   +---+   |    |           |
  |           |    |           |
  +-----------+    +-----------+

Flat pattern (edges with the same letter meet)
  +-A-+
  |   B
  |   +-C-----+
  |           D
  |           +-----E---------+
  |         1 side ^          F
  +...........................+-F-+---------E-----+-D-+-----C-+-B-+-A-+
  |                           :   :   4 step 1    ~   :       ~   :   |
  |                           :   :   +-------+   ~   : 6 >   ~   : 8 |
  |          2 base           :3 >:   | open  |   ~5 >: step  ~7 >:lid|
  |                           :   :   +-------+   ~   :  2    ~   :   |
  |                           :   :               ~   :       ~   :   |
  +...........................+-G-+-----H---------+-I-+-J-----+-K-+-L-+
  |         9 side v          G
  |           +---------H-----+
  |           I
  |   +-----J-+
  |   K
  +-L-+
