# Three tiers, drawn sideways, with a hole for goods and an open back. Run it with --front 3.
open: back
+---+
|   |
|   +-------+
|           |
|           +---------------+
|          side ^           |
+...........................+---+---------------+---+-------+---+---+
|                           :   :    Step 1     ~   :       ~   :   |
|                           :   :   +-------+   ~   :step 2 ~   :   |
|           base            : > :   | open  |   ~ > :   >   ~ > :lid|
|                           :   :   +-------+   ~   :       ~   :   |
|                           :   :               ~   :       ~   :   |
+...........................+---+---------------+---+-------+---+---+
|          side v           |
|           +---------------+
|           |
|   +-------+
|   |
+---+
