open: front, back, left, top
+-----------+---+-------+---+
|  base     :   :       :   |
|   +       :   :       :   |
|   |       :   :       :   |
|   +       :   :       :   |
|           :   :       :   |
+-----------+---+-------+---+
