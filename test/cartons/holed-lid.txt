open: top, front, left, right
        +-----------+
        |    lid    |
        |   +---+   |
        |   |   |   |
        |   +---+   |
        |           |
        +...........+
        |  front ^  |
    +---+...........+---+
    |   :           :   |
    |   :           :   |
    |   :   base    :   |
    |   :           :   |
    |   :           :   |
    +---+...........+---+
        |           |
        |   back    |
        |           |
        +-----------+
