                +-----------+
                |  bottom   |
+-----------+---+...........+---+
|           :   :           :   |
|  back ^   : ^ :  front ^  : ^ |
|           :   :           :   |
+-----------+---+...........+---+
                |   base    |
                +-----------+
