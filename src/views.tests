import ./helpers { folded }

test "each side shows its panels, their arrows as they end up, and its gaps" {
  views = draw_views(folded("""
    open: top
            +-----------+
            | front ^   |
    +-------+...........+---+
    |       :           :   |
    +   <   +   base    + ^ +
    |       :           :   |
    +-------+...........+---+
            |  back ^   |
            +           +
            |           |
            +-----------+
    """))
  expect views.join("\n") == """
    front            right        back             left
    +-----------+    +-------+    +-----------+    +-------+
    |###########|    |#######|    |           |    |       |
    +-----------+    +-------+    | 5 back v  |    |  2 ^  |
    | 1 front ^ |    |  4 <  |    |           |    |       |
    +-----------+    +-------+    +-----------+    +-------+

    top              bottom
    +-----------+    +-----------+
    |           |    |           |
    |   open    |    |  3 base   |
    |           |    |           |
    +-----------+    +-----------+
    """
}

test "a caption shrinks to fit, and sides with no area are left out" {
  views = draw_views(folded("+---+\n|^ab|\n+   +\n|cde|\n+---+"))
  expect views.join("\n") == """
    top      bottom
    +---+    +---+
    |   |    |1 ^|
    | 1 |    |ab |
    |   |    |cde|
    +---+    +---+
    """
  expect draw_views(folded("+---+\n|^ab|\n+---+"))[2] == "| 1 |    |1 ^|"
}

test "an opening that's too narrow for the word is marked o" {
  views = draw_views(folded("open: top\n+---+---+\n|   :   |\n+---+---+"))
  expect views[views.size - 2] == "| o |    | 1 |"
}

test "each view looks at its side from outside" (side: Side) {
  tray = """
        +-----------+
        |           |
    +---+...........+---+
    |   :   base    :   |
    +---+...........+---+
        |           |
        +-----------+
    """
  expect View.of(folded(tray).bounds, side).pose.facing() == side
}
