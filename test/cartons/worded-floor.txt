open: top
    +-------------------+
    |  back ^ "No. 1"   |
+---+...................+---+
|   :       floor       :   |
| < :   "Made in UK"    : > |
|   :                   :   |
+---+...................+---+
    | face v  "A = 10"  |
    +-------------------+
