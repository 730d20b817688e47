open: top
        +-----------+
        |  front ^  |
+-------+...........+-------+
|       :           :       |
|   <   :   base    :   >   |
|       :           :       |
+-------+...........+-------+
        |           |
        |           |
        | header v  |
        |           |
        |           |
        +-----------+
