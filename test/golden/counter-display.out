This carton folds, with no problems.
Finished size: 4 wide x 2 deep x 4 high
Body: 4 wide x 2 deep x 1 high
Base: panel 5 base
Front: panel 2 front

Panels
  1 tab     1 x 1  line 4, column 7    faces the left
  2 front   4 x 1  line 4, column 11   faces the front
  3 tab     1 x 1  line 4, column 27   faces the right
  4         1 x 2  line 6, column 7    faces the left
  5 base    4 x 2  line 6, column 11   faces the bottom
  6         1 x 2  line 6, column 27   faces the right
  7 tab     1 x 1  line 10, column 7   faces the left
  8 header  4 x 4  line 10, column 11  faces the back
  9 tab     1 x 1  line 10, column 27  faces the right

Overlaps
  1 tab and 4: 1 square
  3 tab and 6: 1 square
  4 and 7 tab: 1 square
  6 and 9 tab: 1 square

Matching edges
  A  1 long  fold of 1 tab and 2 front = 4
  B  1 long  fold of 2 front and 3 tab = 6
  C  1 long  4 = fold of 7 tab and 8 header
  D  1 long  6 = fold of 8 header and 9 tab

Sides, seen from outside (# is uncovered)
  front                right        back                 left
  +---------------+    +-------+    +---------------+    +-------+
  |               |    |       |    |               |    |       |
  |               |    |       |    |               |    |       |
  |    8 plain    |    | open  |    |               |    | open  |
  |               |    |       |    |  8 header ^   |    |       |
  |               |    |       |    |               |    |       |
  +---------------+    +-------+    |               |    +-------+
  |   2 front ^   |    |  6 ^  |    |               |    |  4 ^  |
  +---------------+    +-------+    +---------------+    +-------+

  top                  bottom
  +---------------+    +---------------+
  |               |    |               |
  |     open      |    |    5 base     |
  |               |    |               |
  +---------------+    +---------------+

Flat pattern (edges with the same letter meet)
  +---+---------------+---+
  | 1 A   2 front ^   B 3 |
  +-/A+...............+-/B+
  |   :               :   |
  |4 <:    5 base     :6 >|
  |   :               :   |
  +C/-+...............+D/-+
  | 7 C               D 9 |
  +---+               +---+
      |               |
      |  8 header v   |
      |               |
      |               |
      |               |
      +---------------+
