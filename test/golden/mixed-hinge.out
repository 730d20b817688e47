This carton won't fold.

Problems
  Tear: the fold between panels 1 base and 2 wall at line 3, column 7 is in a ring of folds that can't all bend. Make one of them a cut.

Panels
  1 base  2 x 1  line 2, column 3
  2 wall  2 x 1  line 4, column 3

Flat pattern
  +-------+
  |1 base |
  +...+~~~+
  |2 wall |
  +-------+
