# A trough, with both ends left off and a notch in the nearer inner wall.
open: left
+-----------+
|           |
|   back    |
|           |
+...........+
|    rim    |
+...........+
|   inner   |
+~~~~~~~~~~~+
|   step    |
+~~~~~~~+---+
| inner |
+.......+---+
|    rim    |
+...........+
|           |
|  front ^  |
|           |
+...........+
|           |
|           |
|   base    |
|           |
|           |
+-----------+
