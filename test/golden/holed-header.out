This carton folds, with 3 problems.
Finished size: 3 wide x 3 deep x 4 high
Body: 3 wide x 3 deep x 1 high
Base: panel 3 base
Front: panel 2 front

Problems
  Open side: nothing covers the left (3 x 1).
  Uncovered area: 3 x 1 on the top, from column 1, row 1 of its view.
  Uncovered area: 1 x 1 cut out of panel 5 Header card at line 18, column 11.

Panels
  1 lid          3 x 2                    line 2, column 7   faces the top
  2 front        3 x 1                    line 6, column 7   faces the front
  3 base         3 x 3                    line 8, column 7   faces the bottom
  4              1 x 3                    line 8, column 19  faces the right
  5 Header card  11 squares within 3 x 4  line 14, column 7  faces the back

Cut out
  1 x 1 at line 18, column 11

Matching edges
  A  2 long  1 lid = 4
  B  1 long  2 front = 4
  C  1 long  4 = 5 Header card

Sides, seen from outside (# is uncovered)
  front            right            back             left
  +-----------+    +-----------+    +-----------+    +-----------+
  |  5 plain  |    |           |    |           |    |           |
  |   +---+   |    |           |    |   +---+   |    |           |
  |   |###|   |    |   open    |    |   |###|   |    |   open    |
  |   +---+   |    |           |    |   +---+   |    |           |
  |           |    |           |    |    5      |    |           |
  +-----------+    +-----------+    |  Header   |    +-----------+
  | 2 front ^ |    |     4     |    |   card    |    |###########|
  +-----------+    +-----------+    +-----------+    +-----------+

  top              bottom
  +-----------+    +-----------+
  |###########|    |           |
  +-----------+    |           |
  |           |    |  3 base   |
  |   1 lid   |    |           |
  |           |    |           |
  +-----------+    +-----------+

Flat pattern (edges with the same letter meet)
  +-----------+
  |           A
  |   1 lid   |
  |           |
  +...........+
  | 2 front ^ B
  +...........+-B-+
  |           :   |
  |           :   |
  |  3 base   : 4 A
  |           :   |
  |           :   |
  +...........+-C-+
  |    5      C
  |  header   |
  |   card    |
  |   +---+   |
  |   |   |   |
  |   +---+   |
  |           |
  +-----------+
