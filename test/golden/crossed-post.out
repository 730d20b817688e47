This carton folds, with 6 problems.
Finished size: 3 wide x 2 deep x 3 high
Base: panel 1 floor (the largest panel; choose another with --base)
Front: the side on the base's upper edge (choose another with --front)

Problems
  Collision: panels 1 floor and 4 post pass through each other.
  Uncovered area: 2 x 2 on the right, from column 1, row 2 of its view.
  Open side: nothing covers the left (2 x 3).
  Uncovered area: 2 x 2 on the top, from column 1, row 1 of its view.
  Open side: nothing covers the bottom (3 x 2).
  Sideways label: the ^ on panel 2 ends up on the right, pointing to the front.

Panels
  1 floor  3 x 2  line 3, column 3   faces the bottom
  2        1 x 2  line 3, column 15  faces the right
  3        1 x 2  line 3, column 19  faces the top
  4 post   3 x 2  line 3, column 23  faces the left

Sides, seen from outside (# is uncovered)
  front            right        back             left
  +-----------+    +-------+    +-----------+    +-------+
  |           |    |  2 <  |    |           |    |#######|
  |           |    +-------+    |           |    |#######|
  |   open    |    |#######|    |   open    |    |#######|
  |           |    |#######|    |           |    |#######|
  |           |    |#######|    |           |    |#######|
  +-----------+    +-------+    +-----------+    +-------+

  top              bottom
  +-------+---+    +-----------+
  |#######|   |    |###########|
  |#######| 3 |    |###########|
  |#######|   |    |###########|
  +-------+---+    +-----------+

Flat pattern (edges with the same letter meet)
  +-----------+---+---+-----------+
  |           :   :   :           |
  |  1 floor  :2 ^: 3 : 4 post <  |
  |           :   :   :           |
  +-----------+---+---+-----------+
