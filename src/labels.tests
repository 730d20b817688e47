import ./helpers { folded }

fn tilts(text: Str) -> List<(PanelId, Tilt)> {
  tilted_labels(folded(text)).map(label => (label.panel, label.tilt))
}

test "on a tray, arrows have to point away from the base" {
  tray = """
        +-------+
        |   ^   |
    +---+.......+---+
    | ^ :base v : < |
    +---+.......+---+
        |  ^ v  |
        +-------+
    """
  expect tilts(tray) == [(1, :sideways), (3, :upside_down), (4, :upside_down)]
}

// The lid hangs from the back, so it's turned round on its way over.
const chest = """
              +-------+
              |   ^   |
  +-------+---+.......+---+
  |front ^:   :   ^   :   |
  +.......+---+-------+---+
  | base  |
  +-------+
  """

test "a lid is judged from the front" {
  expect tilts(chest) == [(0, :upside_down)]
  expect tilts(chest.replace("|   ^   |", "|   v   |")).is_empty()
  expect tilts(chest.replace("|   ^   |", "|   <   |")) == [(0, :sideways)]
}

test "with no front, a lid may be any way round" {
  expect tilts(chest.replace("front", "     ")).is_empty()
}
