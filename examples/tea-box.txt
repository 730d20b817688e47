# A tuck-top box with a window. Nothing is wrong with it.
                        +---------------+
                        |     tuck      |
                        +...............+
                        |               |
                +-------+     lid v     +-------+
                | flap  |               | flap  |
+---------------+.......+...............+.......+---+
|    front ^    :       :               :       :   |
+   +-------+   + side  +               + side  +   |
|   | open  |   :   ^   :    back ^     :   ^   :tab|
+   +-------+   +       +               +       +   |
|               :       :               :       :   |
+...............+.......+...............+.......+---+
|               |  tab  |      tab      |  tab  |
+     base      +-------+---------------+-------+
|               |
+---------------+
