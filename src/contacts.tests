import ./helpers { folded }

test "panels that land on the same squares overlap" {
  carton = folded("""
    +-----------+---+-----------+---+-------+---+-------+---+---+
    |   base    :   :           :   :       :   :       :   :   |
    +-----------+---+-----------+---+-------+---+-------+---+---+
    """)
  expect overlaps(carton) == [
    Overlap { panels: [0, 4], squares: 1 },
    Overlap { panels: [0, 4, 8], squares: 1 },
    Overlap { panels: [2, 6], squares: 2 },
    Overlap { panels: [3, 7], squares: 1 },
  ]
  expect crossings(carton).is_empty()
}

// The last panel comes down in the middle of the first, and keeps going.
const curl = """
  +---+---+---+---+-------+
  |base   :   :   :       |
  +---+---+---+---+-------+
  """

test "panels can't pass through each other" {
  expect crossings(folded(curl)) == [(0, 3)]
  expect overlaps(folded(curl)).is_empty()
}

test "a divider may stand on a panel" {
  expect crossings(folded(curl.replace(":       |", ":   |").replace("+-------+", "+---+")))
    .is_empty()
}

test "a tongue may go through a slit" {
  expect crossings(folded("""
    +-------+---+---+---+
    | base  :   :   :   |
    +   +   +   +   +   +---+
    |   |   :   :   :       |
    +   +   +   +   +   +---+
    |       :   :   :   |
    +-------+---+---+---+
    """))
    .is_empty()
}
