        +---------------+
        |     lid ^     |
        +...............+
        |  "<5% fat" ^  |
        +~~~~~~~~~~~~~~~+
        |               |
        |  "Step up" ^  |
        |               |
        +...............+
        |    front ^    |
    +---+...............+---+
    |   :               :   |
    |   :               :   |
    |   :     base      :   |
+---+   :               :   +---+
|  <    :               :    >  |
+-------+...............+-------+
        |               |
        |    back v     |
        |               |
        +---------------+
