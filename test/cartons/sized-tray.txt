open: top
+-----------+-----------+-----------+-----------+---+
| front ^ 6": side ^ 4" : back ^ 6" : side ^ 4" :tab|
+...........+-----------+-----------+-----------+---+
|           |
|  base     |
|           |
|           |
|           |
+-----------+
