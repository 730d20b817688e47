This carton folds, with no problems.
Finished size: 4 wide x 3 deep x 4 high
Body: 4 wide x 3 deep x 2 high
Step: panel 4 step, 1 high
Base: panel 9 base
Front: panel 6 front

Panels
  1 header        4 x 2                   line 3, column 15   faces the front
  2 lid           4 x 1                   line 7, column 15   faces the top
  3 riser         4 x 1                   line 9, column 15   faces the front
  4 step          4 x 2                   line 11, column 15  faces the top
  5 tab           1 x 1                   line 15, column 11  faces the left
  6 front         4 x 1                   line 15, column 15  faces the front
  7 tab           1 x 1                   line 15, column 31  faces the right
  8               4 squares within 2 x 3  line 17, column 11  faces the left
  9 base          4 x 3                   line 17, column 15  faces the bottom
  10              4 squares within 2 x 3  line 17, column 31  faces the right
  11 tab          1 x 2                   line 23, column 11  faces the left
  12 back header  4 x 4                   line 23, column 15  faces the back
  13 tab          1 x 2                   line 23, column 31  faces the right

Overlaps
  1 header and 12 back header: 8 squares
  5 tab and 8: 1 square
  7 tab and 10: 1 square
  8 and 11 tab: 2 squares
  10 and 13 tab: 2 squares

Matching edges
  A  1 long  2 lid = 8
  B  1 long  2 lid = 10
  C  1 long  3 riser = 8
  D  1 long  3 riser = 10
  E  2 long  4 step = 8
  F  2 long  4 step = 10
  G  1 long  fold of 5 tab and 6 front = 8
  H  1 long  fold of 6 front and 7 tab = 10
  I  2 long  8 = fold of 11 tab and 12 back header
  J  2 long  10 = fold of 12 back header and 13 tab

Sides, seen from outside (# is uncovered)
  front                right            back                 left
  +---------------+    +-----------+    +---------------+    +-----------+
  |               |    |           |    |               |    |           |
  |  1 header ^   |    |           |    |               |    |           |
  |               |    |   open    |    |     12 ^      |    |   open    |
  +---------------+    |       +---+    |  back header  |    +---+       |
  |   3 riser ^   |    |       |   |    |               |    |   |       |
  +---------------+    +-------+   |    |               |    |   +-------+
  |   6 front ^   |    |   10 ^    |    |               |    |    8 ^    |
  +---------------+    +-----------+    +---------------+    +-----------+

  top                  bottom
  +---------------+    +---------------+
  |    2 lid ^    |    |               |
  +---------------+    |               |
  |               |    |    9 base     |
  |   4 step ^    |    |               |
  |               |    |               |
  +---------------+    +---------------+

Flat pattern (edges with the same letter meet)
          +---------------+
          |               |
          |  1 header ^   |
          |               |
          +~~~~~~~~~~~~~~~+
          A    2 lid ^    B
          +...............+
          C   3 riser ^   D
          +~~~~~~~~~~~~~~~+
          E               F
          |   4 step ^    |
          |               |
      +---+...............+---+
      | 5 G   6 front ^   H 7 |
      +-/G+...............+-/H+
      |   :               :   |
      |   :               :   |
      E   :    9 base     :   F
  +-C-+   :               :   +-D-+
  A  8 <  :               : 10 >  B
  +-I-+---+...............+J/-+---+
      |11 :               J13 |
      |tab:               :tab|
      |   I     12 v      :   |
      +---+  back header  +---+
          |               |
          |               |
          |               |
          +---------------+
