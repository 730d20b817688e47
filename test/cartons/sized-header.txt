open: top, left, right
+-----------------------+
|        front ^        |
+.......................+
|         base          |
+.......................+
| 12" header ^ "No. 1"  |
|       +---+           |
|  6"   |   |   9½"     |
|       +---+           |
|                       |
+-----------------------+
