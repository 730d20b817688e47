This carton folds, with no problems.
Finished size: 4 wide x 3 deep x 4 high
Body: 4 wide x 3 deep x 1 high
Base: panel 4 base
Front: panel 2 front

Panels
  1 lid     10 squares within 4 x 3  line 2, column 7    faces the top
  2 front   4 x 1                    line 8, column 7    faces the front
  3         1 x 3                    line 10, column 3   faces the left
  4 base    4 x 3                    line 10, column 7   faces the bottom
  5         1 x 3                    line 10, column 23  faces the right
  6 header  14 squares within 4 x 4  line 16, column 7   faces the back

Matching edges
  A  3 long  1 lid = 3
  B  3 long  1 lid = 5
  C  1 long  2 front = 3
  D  1 long  2 front = 5
  E  1 long  3 = 6 header
  F  1 long  5 = 6 header

Sides, seen from outside (# is uncovered)
  front                right            back                 left
  +---------------+    +-----------+    +---------------+    +-----------+
  |    6 plain    |    |           |    |               |    |           |
  |   +-------+   |    |           |    |   +-------+   |    |           |
  |   | open  |   |    |   open    |    |   | open  |   |    |   open    |
  |   +-------+   |    |           |    |   +-------+   |    |           |
  |               |    |           |    |  6 header ^   |    |           |
  +---------------+    +-----------+    |               |    +-----------+
  |   2 front ^   |    |     5     |    |               |    |     3     |
  +---------------+    +-----------+    +---------------+    +-----------+

  top                  bottom
  +---------------+    +---------------+
  |     1 lid     |    |               |
  |   +-------+   |    |               |
  |   | open  |   |    |    4 base     |
  |   +-------+   |    |               |
  |               |    |               |
  +---------------+    +---------------+

Flat pattern (edges with the same letter meet)
      +---------------+
      |     1 lid     |
      |   +-------+   |
      A   | open  |   B
      |   +-------+   |
      |               |
      +...............+
      C   2 front ^   D
  +-C-+...............+-D-+
  |   :               :   |
  |   :               :   |
  A 3 :    4 base     : 5 B
  |   :               :   |
  |   :               :   |
  +-E-+...............+-F-+
      E               F
      |               |
      |  6 header v   |
      |   +-------+   |
      |   | open  |   |
      |   +-------+   |
      |               |
      +---------------+
