+-----------+
| "Sale"  ^ |
|   +---+   |
|   |   |   |
|   +---+   |
|           |
+-----------+
