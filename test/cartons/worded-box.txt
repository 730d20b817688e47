            +-------------------+
            |                   |
            |  "2+1 free" lid ^ |
            |                   |
            +...................+
            |      front ^      |
            |    "Vitamin V"    |
            |  "Price: 2.99"    |
    +-------+...................+-------+
    |       :                   :       |
    |   <   :       base        :   >   |
    |       :                   :       |
    +-------+...................+-------+
            |                   |
            | "salt  /  lime" v |
            |                   |
            +-------------------+
