This carton folds, with no problems.
Finished size: 5 wide x 1 deep x 3 high
Base: panel 2 base
Front: panel 1 front

Panels
  1 front  5 x 3  line 3, column 3   faces the front   "Price: 2.99" "Offer: 1.99"
  2 base   5 x 1  line 9, column 3   faces the bottom  "Units: 12"
  3 back   5 x 3  line 11, column 3  faces the back    "Price: 2.99" "Offer: 1.99" "Units: 12"

Sides, seen from outside (# is uncovered)
  front                    right    back                     left
  +-------------------+    +---+    +-------------------+    +---+
  |                   |    |   |    |                   |    |   |
  |                   |    |   |    |                   |    |   |
  |     1 front ^     |    | o |    |     3 back ^      |    | o |
  |                   |    |   |    |                   |    |   |
  |                   |    |   |    |                   |    |   |
  +-------------------+    +---+    +-------------------+    +---+

  top                      bottom
  +-------------------+    +-------------------+
  |       open        |    |      2 base       |
  +-------------------+    +-------------------+

Flat pattern (edges with the same letter meet)
  +-------------------+
  |                   |
  |                   |
  |     1 front ^     |
  |                   |
  |                   |
  +...................+
  |      2 base       |
  +...................+
  |                   |
  |                   |
  |     3 back v      |
  |                   |
  |                   |
  +-------------------+
