open: left, right
+---+---+---+---+---+---+---+---+---+---+---+---+---+---+
|   |   |   |   |   |   |   |   |   |   |   |   |   |   |
+...+...+...+...+...+...+...+...+...+...+...+...+...+...+
|                        front ^                        |
+.......................................................+
|                          base                         |
+.......................................................+
|                         back v                        |
+-------------------------------------------------------+
