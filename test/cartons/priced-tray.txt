open: top, left, right
+-------------------+
|      front ^      |
|                   |
| "Price: 2.99"     |
|                   |
| "Offer: 1.99"     |
+...................+
| "Units: 12"  base |
+...................+
|      back v       |
|                   |
| "Price: 2.99"     |
| "Offer: 1.99"     |
| "Units: 12"       |
+-------------------+
