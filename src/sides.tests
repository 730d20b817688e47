import ./helpers { folded }

const tray = """
      +-----------+
      |           |
  +---+...........+---+
  |   :   base    :   |
  +---+...........+---+
      |           |
      +-----------+
  """

// Each area's side, and its squares as (column, row).
fn areas(text: Str) -> List<(Side, List<(Int, Int)>)> {
  uncovered_areas(folded(text))
    .map(area => (area.side, area.squares.map(square => (square.x / 2, square.y / 2))))
}

test "a tray's top is listed, unless it's marked as open" {
  expect areas(tray) == [(:top, [(0, 0), (1, 0), (2, 0)])]
  expect areas("open: front\n{tray}") == areas(tray)
  expect areas("open: top\n{tray}").is_empty()
}

test "separate gaps in one side are separate areas" {
  expect areas("""
    open: top
            +---+
            |   |
    +---+---+...+---+---+
    |   :   base    :   |
    +---+.......+---+---+
        |       |
        +-------+
    """)
    == [(:front, [(0, 0)]), (:front, [(2, 0)]), (:back, [(0, 0)])]
}

test "a glue tab doesn't cover a side" {
  expect areas("open: top\n" + tray.replace("|   :", "|tab:")) == [(:left, [(0, 0)])]
}
