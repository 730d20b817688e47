                +-----------+
                |  bottom   |
+-----------+---+ . . . . . +---+
|           :   :           :   |
|  back ↓   : ^ :  front ↑  : ^ |
|           :   :           :   |
+-----------+---+ . . . . . +---+
                |   base    |
                +-----------+
