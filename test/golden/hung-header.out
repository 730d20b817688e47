This carton folds, with 1 problem.
Finished size: 5 wide x 1 deep x 3 high
Body: 5 wide x 1 deep x 1 high
Base: panel 2 base
Front: panel 1 front

Problems
  Uncovered area: 1 x 1 cut out of panel 4 header at line 9, column 15.

Panels
  1 front   5 x 1                    line 3, column 3   faces the front
  2 base    5 x 1                    line 5, column 3   faces the bottom
  3 o       1 x 1                    line 5, column 23  faces the right
  4 header  13 squares within 5 x 3  line 7, column 3   faces the back

Cut out
  1 x 1 at line 9, column 15

Matching edges
  A  1 long  1 front = 3 o
  B  1 long  3 o = 4 header

Sides, seen from outside (# is uncovered)
  front                    right    back                     left
  +-------------------+    +---+    +-------------------+    +---+
  |      4 plain      |    |   |    |    4 header ^     |    |   |
  |   +---+   +---+   |    | o |    |   +---+   +---+   |    |   |
  |   | o |   |###|   |    |   |    |   |###|   | o |   |    | o |
  +---+---+---+---+---+    +---+    |   +---+   +---+   |    |   |
  |     1 front ^     |    |3 o|    |                   |    |   |
  +-------------------+    +---+    +-------------------+    +---+

  top                      bottom
  +-------------------+    +-------------------+
  |       open        |    |      2 base       |
  +-------------------+    +-------------------+

Flat pattern (edges with the same letter meet)
  +-------------------+
  |     1 front ^     A
  +...................+-A-+
  |      2 base       :3 o|
  +...................+-B-+
  |    4 header v     B
  |   +---+   +---+   |
  |   | o |   |   |   |
  |   +---+   +---+   |
  |                   |
  +-------------------+
