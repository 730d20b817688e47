open: top, left, right
+-----------+
| GlueFlap  |
+...........+-------+
|  front ^  :gluetab|
+...........+-------+
|   table   |
+...........+-------+
| tablets v : tabs  |
+...........+-------+
|"gluetab"  |
+-----------+
