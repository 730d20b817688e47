# A tray with a divider. One of its glue tabs is folded the wrong way.
open: top
        +-----------+
        |    tab    |
        +~~~~~~~~~~~+
        |  divider  |
        +...........+
        |  ledge ^  |
    +---+...........+---+
    |tab:  front ^  ~tab|
    +---+...........+---+
    |   :           :   |
    |   :           :   |
    | < :   base    : > |
    |   :           :   |
    |   :           :   |
    +---+...........+---+
        |   back    |
        +-----------+
