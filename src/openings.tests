import ./helpers { folded }
import ./sides { uncovered_areas }
import ./space { Side }

fn holes(text: Str) -> List<(Side, Int)> {
  uncovered_areas(folded(text)).map(area => (area.side, area.squares.size))
}

// Its front has a window that wraps round onto the right.
const windowed = """
  open: top
  +---------------+-------+---------------+-------+
  | front         :       :               :       |
  +       +-------+---+   +               +       +
  |       | open      |   :               :       |
  +       +-------+---+   +               +       +
  |               :       :               :       |
  +...............+-------+---------------+-------+
  |               |
  +     base      +
  |               |
  +---------------+
  """

test "a window is listed unless it says open, even round a corner" {
  expect holes(windowed).is_empty()
  expect holes(windowed.replace(" open ", "      ")) == [(:front, 2), (:right, 1)]
}

test "a window that wraps onto a sunken lid doesn't excuse the space above the front" {
  expect holes("""
    open: top, left, right
    +---------------+
    |      lid      |
    +   +-------+   +
    |   | open  |   |
    +...+       +...+
    |   |       |   |
    +   +-------+   +
    |     front     |
    +...............+
    |     base      |
    +               +
    |               |
    +...............+
    |               |
    +               +
    |    header     |
    +               +
    |               |
    +---------------+
    """)
    == [(:front, 4)]
}

test "an opening excuses only its own place" {
  two_windows = """
    open: top, back, left, right
    +-----------------------+
    |         front         |
    +   +-------+   +---+   +
    |   | open  |   |   |   |
    +   +-------+   +---+   +
    |                       |
    +.......................+
    |         base          |
    +-----------------------+
    """
  expect holes(two_windows) == [(:front, 1)]
}

const low_front = """
          +-------+
          | open  |
          +-------+
          | front |
  +-------+.......+-------+
  |       : base  :       |
  +-------+.......+-------+
          |       |
          +       +
          |       |
          +.......+
          | OPEN  |
          +-------+
  """

test "an opening carries on across a cut, and turns across a fold" {
  expect holes(low_front).is_empty()
  expect holes(low_front.replace("open", "    ")) == [(:front, 2)]
}

test "a panel that says more than the word is card" {
  writing = each("open here", "OPEN  >  ")
  pattern = folded("+---+-----------+\n|   : {writing} |\n+---+-----------+").pattern
  expect pattern.openings.is_empty() and pattern.panels.size == 2
}

test "an opening that lands off the carton, or only touches a tab, excuses nothing" {
  expect holes("""
    open: front, back, left
    +-------+---+-------+
    | base  :   | open  |
    +-------+---+-------+
    """)
    == [(:top, 2)]
  expect holes("""
    open: front, back, left
    +-------+---+---+-------+
    | base  :   :tab| open  |
    +-------+---+---+-------+
    """)
    == [(:top, 2)]
}

test "an opening follows a dotted line first, and then the longest border" {
  carton = folded("""
    +---+-----------+---+
    |   | open      :   |
    +   +           +   +
    |   |           :   |
    +...+-----------+...+
    | base              |
    +-------------------+
    """)
  guides = guiding_poses(carton.pattern, carton.poses, carton.pattern.openings[0])
  expect guides.map(pose => pose.facing()) == [:left, :bottom, :front]
}
