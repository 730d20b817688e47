# Two tiers, and a header that rises from the lid to face the shopper.
            +---------------+
            |               |
            |   header ^    |
            |               |
            +~~~~~~~~~~~~~~~+
            |     lid ^     |
            +...............+
            |    riser ^    |
            +~~~~~~~~~~~~~~~+
            |               |
            |    step ^     |
            |               |
        +---+...............+---+
        |tab:    front ^    :tab|
        +---+...............+---+
        |   :               :   |
        |   :               :   |
        |   :     base      :   |
    +---+   :               :   +---+
    |  <    :               :    >  |
    +---+---+...............+---+---+
        |tab:               :tab|
        |   :    back v     :   |
        |   :               :   |
        +---+               +---+
            |               |
            |    header     |
            |               |
            +---------------+
