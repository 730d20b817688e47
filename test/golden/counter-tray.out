This carton folds, with 3 problems.
Finished size: 3 wide x 2 deep x 2 high
Base: panel 3 base
Front: panel 1 front

Problems
  Uncovered area: 3 x 1 on the front, from column 1, row 1 of its view.
  Misplaced glue tab: panel 7 tab has no panel behind 2 of its 8 squares.
  Upside-down label: the ^ on panel 6 offer ends up on the back, pointing to the bottom.

Panels
  1 front  3 x 1  line 4, column 11   faces the front
  2        2 x 2  line 6, column 3    faces the left
  3 base   3 x 2  line 6, column 11   faces the bottom
  4        2 x 2  line 6, column 23   faces the right
  5 tab    2 x 1  line 10, column 3   faces the back
  6 offer  3 x 2  line 10, column 11  faces the back
  7 tab    2 x 4  line 10, column 23  faces the back

Overlaps
  5 tab, 6 offer and 7 tab: 2 squares
  6 offer and 7 tab: 4 squares

Matching edges
  A  1 long  1 front = 2
  B  1 long  1 front = 4
  C  2 long  fold of 2 and 5 tab = 6 offer
  D  2 long  fold of 4 and 7 tab = 6 offer

Sides, seen from outside (# is uncovered)
  front            right        back             left
  +-----------+    +-------+    +-----------+    +-------+
  |###########|    |       |    |           |    |       |
  +-----------+    |  4 ^  |    | 6 offer v |    |  2 ^  |
  | 1 front ^ |    |       |    |           |    |       |
  +-----------+    +-------+    +-----------+    +-------+

  top              bottom
  +-----------+    +-----------+
  |           |    |           |
  |   open    |    |  3 base   |
  |           |    |           |
  +-----------+    +-----------+

Flat pattern (edges with the same letter meet)
          +-----------+
          A 1 front ^ B
  +-----A-+...........+-B-----+
  |       :           :       |
  |  2 <  :  3 base   :  4 >  |
  |       :           :       |
  +.C.....+...........+.D.....+
  | 5 tab |          D|       |
  +-------+ 6 offer ^ |       |
          C           |       |
          +-----------+ 7 tab |
                      |       |
                      |       |
                      |       |
                      +-------+
