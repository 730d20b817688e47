open: top, left, right
+-------------------+
|      front ^      |
+...................+---+
|       base        : o |
+...................+---+
|     header v      |
|   +---+   +---+   |
|   | o |   |   |   |
|   +---+   +---+   |
|                   |
+-------------------+
