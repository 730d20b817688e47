# An open tray with three mistakes.
open: top
        +-----------+
        |  front ^  |
+-------+...........+-------+
|       :           :       |
|   <   :   base    :   >   |
|       :           :       |
+.......+...........+.......+
|  tab  |           |       |
+-------+  offer ^  +  tab  |
        |           |       |
        +-----------+       |
                    |       |
                    |       |
                    |       |
                    +-------+
