    +---------------+
    |      lid      |
    |   +-------+   |
    |   | open  |   |
    |   +-------+   |
    |               |
    +...............+
    |    front ^    |
+---+...............+---+
|   :               :   |
|   :               :   |
|   :     base      :   |
|   :               :   |
|   :               :   |
+---+...............+---+
    |               |
    |   header v    |
    |               |
    |   +-------+   |
    |   | open  |   |
    |   +-------+   |
    |               |
    +---------------+
