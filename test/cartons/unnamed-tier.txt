# The lower tier is not named as a step.
            +---------------+
            |               |
            |   header ^    |
            |               |
            +~~~~~~~~~~~~~~~+
            |     lid ^     |
            +...............+
            |    riser ^    |
            +~~~~~~~~~~~~~~~+
            |               |
            |    shelf ^    |
            |               |
        +---+...............+---+
        |tab:    front ^    :tab|
        +---+...............+---+
        |   :               :   |
        |   :               :   |
        |   :     base      :   |
    +---+   :               :   +---+
    |  <    :               :    >  |
    +---+---+...............+---+---+
        |tab:               :tab|
        |   :    back v     :   |
        |   :               :   |
        +---+---------------+---+
