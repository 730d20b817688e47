# A slotted shipping case, whose outer flaps meet in the middle.
+---------------+-------+---------------+-------+
|     flap      | flap  |     flap      | flap  |
+...............+.......+...............+.......+---+
|               :       :               :       :   |
|    front ^    : end ^ :    back ^     : end ^ :tab|
|               :       :               :       :   |
+...............+.......+...............+.......+---+
|     flap      | flap  |     flap      | flap  |
+---------------+-------+---------------+-------+
