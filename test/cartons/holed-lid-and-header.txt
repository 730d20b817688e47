        +-----------+
        |    lid    |
        |   +---+   |
        |   |   |   |
        |   +---+   |
        |           |
        +...........+
        |  front ^  |
    +---+...........+---+
    |   :           :   |
    |   :           :   |
    |   :   base    :   |
    |   :           :   |
    |   :           :   |
    +---+...........+---+
        |           |
        |  header   |
        |           |
        +-----------+
