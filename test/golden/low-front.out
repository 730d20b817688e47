This carton folds, with 1 problem.
Finished size: 3 wide x 2 deep x 3 high
Body: 3 wide x 2 deep x 2 high
Base: panel 3 base
Front: panel 1 front

Problems
  Uncovered area: 3 x 1 on the front, from column 1, row 2 of its view.

Panels
  1 front   3 x 1  line 3, column 11  faces the front
  2         2 x 2  line 5, column 3   faces the left
  3 base    3 x 2  line 5, column 11  faces the bottom
  4         2 x 2  line 5, column 23  faces the right
  5 header  3 x 3  line 9, column 11  faces the back

Matching edges
  A  1 long  1 front = 2
  B  1 long  1 front = 4
  C  2 long  2 = 5 header
  D  2 long  4 = 5 header

Sides, seen from outside (# is uncovered)
  front            right        back             left
  +-----------+    +-------+    +-----------+    +-------+
  |  5 plain  |    | open  |    |           |    | open  |
  +-----------+    +-------+    |   5 ^     |    +-------+
  |###########|    |       |    |  header   |    |       |
  +-----------+    |  4 ^  |    |           |    |  2 ^  |
  | 1 front ^ |    |       |    |           |    |       |
  +-----------+    +-------+    +-----------+    +-------+

  top              bottom
  +-----------+    +-----------+
  |           |    |           |
  |   open    |    |  3 base   |
  |           |    |           |
  +-----------+    +-----------+

Flat pattern (edges with the same letter meet)
          +-----------+
          A 1 front ^ B
  +-----A-+...........+-B-----+
  |       :           :       |
  |  2 <  :  3 base   :  4 >  |
  |       :           :       |
  +-C-----+...........+-D-----+
          |           D
          |   5 v     |
          C  header   |
          |           |
          |           |
          +-----------+
