import ./drawing
import ./helpers { folded }

// Each window's panel, and its number of squares.
fn windows_in(text: Str) -> List<(Text, Int)> {
  pattern = Pattern.of(drawing.parse(text))
  find_windows(pattern).map(window => (pattern.title(window.panel), window.squares.size))
}

test "a window may be divided, or share its gap with an opening or a tongue" {
  expect windows_in("""
    +-------------------------------------------+
    | lid                                       |
    |   +---+-------+   +-------+---+   +...+   |
    |   |   |       |   | open  |   |   |tab|   |
    |   +---+-------+   +-------+---+   +---+   |
    |                                   |   |   |
    |                                   +---+   |
    |                                           |
    +-------------------------------------------+
    """)
    == [("1 lid", 1), ("1 lid", 2), ("1 lid", 1), ("1 lid", 1)]
}

test "a piece within a piece belongs to the nearest panel around it" {
  nested = """
    +-------------------+
    | lid               |
    |   +-----------+   |
    |   |           |   |
    |   |   +---+   |   |
    |   |   |   |   |   |
    |   |   +---+   |   |
    |   | a         |   |
    |   +-----------+   |
    |                   |
    +-------------------+
    """
  expect windows_in(nested) == [("2 a", 1)]
  expect windows_in(nested.replace(" a ", "   ")) == [("1 lid", 8), ("1 lid", 1)]
}

test "a window is still inside if a slit or a corner leads out of it" {
  expect windows_in("""
    +-------+---+-------+
    | lid   |           |
    |   +---+   +---+   |
    |   |   |   |   |   |
    |   +---+   +---+   |
    |               |   |
    +---------------+---+
    """)
    == [("1 lid", 1), ("1 lid", 1)]
  expect windows_in("""
    +-------+
    | lid   |
    |   +---+---+
    |   |   |   |
    |   +---+   |
    |           |
    +-----------+
    """)
    == [("1 lid", 1)]
}

test "a notch isn't a window, and nor is a piece that crosses a fold" {
  expect windows_in("""
    +---+---+-------+-------+
    |   |   |       :       |
    |   +---+   +---+---+   |
    | lid       |       |   |
    |           +---+---+   |
    |               :       |
    +---------------+-------+
    """)
    .is_empty()
}

// The lid is below the top of the back. Beyond it, card winds right round and lies on it again.
const wound = """
  open: top, bottom, front, back, left, right
      +-----------+
      | second    |
      |           |
      |           |
      |           |
      |           |
      +...........+
      |           |
      +...........+
      |           |
      |           |
      |           |
      |           |
      |           |
      +...........+
      |           |
      +...........+
      | first     |
      |   +---+   |
      |   |   |   |
      |   +---+   |
      |           |
      +...........+
      |           |
      +...........+
      |           |
      |           |
      |   base    |
      |           |
      |           |
      +...........+
      |           |
      |           |
      |           |
      +-----------+
  """

test "a window off the sides is listed, unless it's covered, in a glue tab or in a loose panel" {
  bare = wound.replace("second", "tab   ")
  expect uncovered_windows(folded(wound)).is_empty()
  expect uncovered_windows(folded(bare)).size == 1
  expect uncovered_windows(folded(bare.replace("first", "tab  "))).is_empty()
  expect uncovered_windows(folded(bare.replace(".", "-"))).is_empty()
}
