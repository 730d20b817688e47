+-------+
| base  |
+...+~~~+
| wall  |
+-------+
