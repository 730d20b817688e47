This carton folds, with no problems.
Finished size: 14 wide x 1 deep x 1 high
Base: panel 16 base
Front: panel 15 front

Panels
  1         1 x 1   line 3, column 3   faces the top
  2         1 x 1   line 3, column 7   faces the top
  3         1 x 1   line 3, column 11  faces the top
  4         1 x 1   line 3, column 15  faces the top
  5         1 x 1   line 3, column 19  faces the top
  6         1 x 1   line 3, column 23  faces the top
  7         1 x 1   line 3, column 27  faces the top
  8         1 x 1   line 3, column 31  faces the top
  9         1 x 1   line 3, column 35  faces the top
  10        1 x 1   line 3, column 39  faces the top
  11        1 x 1   line 3, column 43  faces the top
  12        1 x 1   line 3, column 47  faces the top
  13        1 x 1   line 3, column 51  faces the top
  14        1 x 1   line 3, column 55  faces the top
  15 front  14 x 1  line 5, column 3   faces the front
  16 base   14 x 1  line 7, column 3   faces the bottom
  17 back   14 x 1  line 9, column 3   faces the back

Matching edges
  A   1 long  1 = 17 back
  B   1 long  2 = 17 back
  C   1 long  3 = 17 back
  D   1 long  4 = 17 back
  E   1 long  5 = 17 back
  F   1 long  6 = 17 back
  G   1 long  7 = 17 back
  H   1 long  8 = 17 back
  I   1 long  9 = 17 back
  J   1 long  10 = 17 back
  K   1 long  11 = 17 back
  L   1 long  12 = 17 back
  M   1 long  13 = 17 back
  N   1 long  14 = 17 back
  O   1 long  1 = 2
  P   1 long  2 = 3
  Q   1 long  3 = 4
  R   1 long  4 = 5
  S   1 long  5 = 6
  T   1 long  6 = 7
  U   1 long  7 = 8
  V   1 long  8 = 9
  W   1 long  9 = 10
  X   1 long  10 = 11
  Y   1 long  11 = 12
  Z   1 long  12 = 13
  AA  1 long  13 = 14

Sides, seen from outside (# is uncovered)
  front                                                        right
  +-------------------------------------------------------+    +---+
  |                      15 front ^                       |    | o |
  +-------------------------------------------------------+    +---+

  back                                                         left
  +-------------------------------------------------------+    +---+
  |                       17 back ^                       |    | o |
  +-------------------------------------------------------+    +---+

  top
  +---+---+---+---+---+---+---+---+---+---+---+---+---+---+
  | 1 | 2 | 3 | 4 | 5 | 6 | 7 | 8 | 9 |10 |11 |12 |13 |14 |
  +---+---+---+---+---+---+---+---+---+---+---+---+---+---+

  bottom
  +-------------------------------------------------------+
  |                        16 base                        |
  +-------------------------------------------------------+

Flat pattern (edges with the same letter meet)
  +--A--+--B--+--C--+--D--+--E--+--F--+--G--+--H--+--I--+--J--+--K--+--L--+--M--+--N--+
  |  1 O|O 2 P|P 3 Q|Q 4 R|R 5 S|S 6 T|T 7 U|U 8 V|V 9 W|W10 X|X11 Y|Y12 Z|Z13AA|AA14 |
  +.....+.....+.....+.....+.....+.....+.....+.....+.....+.....+.....+.....+.....+.....+
  |                                    15 front ^                                     |
  +...................................................................................+
  |                                      16 base                                      |
  +...................................................................................+
  |                                     17 back v                                     |
  +--A-----B-----C-----D-----E-----F-----G-----H-----I-----J-----K-----L-----M-----N--+
