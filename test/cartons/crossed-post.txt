open: front, back
+-----------+---+---+-----------+
|  floor    : ^ :   :  post <   |
|           :   :   :           |
|           :   :   :           |
+-----------+---+---+-----------+
