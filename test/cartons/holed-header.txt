    +-----------+
    |           |
    |    lid    |
    |           |
    +...........+
    |  front ^  |
    +...........+---+
    |           :   |
    |           :   |
    |   base    :   |
    |           :   |
    |           :   |
    +...........+---+
    |           |
    |Header card|
    |           |
    |   +---+   |
    |   |   |   |
    |   +---+   |
    |           |
    +-----------+
