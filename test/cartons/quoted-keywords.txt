open: top
        +-------------------+
        |    "header" ^     |
        |   +-------+       |
        |   |"open" |       |
        |   +-------+       |
        |      "base"       |
    +---+...................+---+
    | < :       base        : > |
    +---+...................+---+
        |     "front" v     |
        +-------------------+
