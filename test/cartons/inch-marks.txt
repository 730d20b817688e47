open: top
    +-------------------+
    |    12" pizza ^    |
+---+...................+---+
|   :                   :   |
| < :       base        : > |
|   :                   :   |
+---+...................+---+
    |    9" deep v      |
    +-------------------+
