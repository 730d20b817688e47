# A counter display: a tray with an open top, and a tall header card at the back.
open: top
    +---+---------------+---+
    |tab:    front ^    :tab|
    +---+...............+---+
    |   :               :   |
    | < :     base      : > |
    |   :               :   |
    +---+...............+---+
    |tab:               :tab|
    +---+               +---+
        |               |
        |   header v    |
        |               |
        |               |
        |               |
        +---------------+
