            +---------------+
            |      lid      |
            +...........+---+
            |  riser v  |
            +~~~~~~~~~~~+---+
            |     step      |
            |   +---+       |
            |   |   |       |
            |   +---+       |
            |               |
            +...............+
            |    front ^    |
        +---+...............+---+
        |   :               :   |
        |   :               :   |
        |   :               :   |
        |   :     base      :   |
        |   :               :   |
    +---+   :               :   |
    |       :               :   |
    +-------+...............+---+
            |               |
            |     back      |
            |               |
            +---------------+
