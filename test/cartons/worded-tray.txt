open: top
+-----------+-------------------+
|    tab    :                   |
|"glue here":  "Super glue" ^   |
|           :                   |
+---+-------+...................+-------+
    |       :                   :       |
    |   <   :       base        :   >   |
    |       :                   :       |
    +-------+...................+-------+
            |                   |
            |  "Tab cola"  ^    |
            |                   |
            +-------------------+
