import random
import ./helpers { folded }
import ./sides { uncovered_areas }
import ./sketches { Cell, Edge, Sketch, beside, directions, edge_of }
import ./space { Side }
import ./stance { Choice }

fn holes(text: Str) -> List<(Side, Int)> {
  uncovered_areas(folded(text)).map(area => (area.side, area.squares.size))
}

// Its front has a window that wraps round onto the right.
const windowed = """
  open: top
  +---------------+-------+---------------+-------+
  | front         :       :               :       |
  +       +-------+---+   +               +       +
  |       | open      |   :               :       |
  +       +-------+---+   +               +       +
  |               :       :               :       |
  +...............+-------+---------------+-------+
  |               |
  +     base      +
  |               |
  +---------------+
  """

test "a window is listed unless it says open, even round a corner" {
  expect holes(windowed).is_empty()
  expect holes(windowed.replace(" open ", "      ")) == [(:front, 2), (:right, 1)]
}

// The back is a square taller than the front.
const sunken_lid = """
  open: top, left, right
  +---------------+
  |      lid      |
  +   +-------+   +
  |   | open  |   |
  +...+       +...+
  |   |       |   |
  +   +-------+   +
  |     front     |
  +...............+
  |     base      |
  +               +
  |               |
  +...............+
  |               |
  +               +
  |     back      |
  +               +
  |               |
  +---------------+
  """

test "a window that wraps onto a sunken lid doesn't excuse the space above the front" {
  expect holes(sunken_lid) == [(:front, 4)]
}

test "nor does one in that lid, which stops at the fold" {
  notched = sunken_lid.replace(
    "+...+       +...+\n|   |       |   |\n+   +-------+   +",
    "+...+-------+...+\n|               |\n+               +",
  )
  expect notched != sunken_lid and holes(notched) == [(:front, 4)]
}

test "below a header, it excuses its place on the front and the body's top" {
  marked = sunken_lid.replace(" back ", "header").replace("open: top,", "open:")
  expect holes(marked).is_empty()
  expect holes(marked.replace(" open ", "      ")) == [(:front, 2), (:top, 2)]
}

// The lid is cut from the header, and the opening is at its tip.
test "an opening in a header stays there, and doesn't excuse the top of the body" {
  expect holes("""
    open: front, back, left, right
    +---------------+
    |               |
    |     base      |
    |               |
    +...............+
    |    header     |
    |   +.......+   |
    |   |  lid  |   |
    |   +-------+   |
    |   | open  |   |
    |   +-------+   |
    |               |
    +---------------+
    """)
    == [(:top, 6)]
}

// The front and the lid have an equal say, but the front would put it in the air.
test "an opening passes over any other panel that would put it above the body" {
  display = """
    open: left, right
    +---------------+
    |      lid      |
    |   +---+-------+
    |   |   | open  |
    +...+---+-------+
    |     front     |
    +...............+
    |               |
    |     base      |
    |               |
    +...............+
    |               |
    |    header     |
    |               |
    +---------------+
    """
  expect holes(display) == [(:top, 1)]
}

// The step is cut from the wall, and would take the opening to a hole in its own rectangle.
test "an opening in the air above a step stays there, and excuses nothing" {
  marked = """
    open: front, back, left, right
    +-------------------+
    |                   |
    |       base        |
    |                   |
    +...................+
    |       wall        |
    |   +...........+   |
    |   | step      |   |
    |   +-------+   |   |
    |   | open  |   |   |
    |   |       +---+   |
    |   |       |       |
    |   +-------+       |
    |                   |
    +-------------------+
    """
  expect holes(marked) == [(:top, 2), (:top, 2), (:top, 2)]
  expect holes(marked.replace(" open ", "      ")) == holes(marked)
}

test "an opening excuses a riser, and so does a line that marks its side" {
  tiers = """
    open: left, right
    +-------+
    | open  |
    +~~~~~~~+
    | step  |
    +.......+
    | front |
    +.......+
    |       |
    | base  |
    |       |
    +.......+
    |       |
    |       |
    |       |
    +.......+
    |  lid  |
    +-------+
    """
  no_riser = tiers.replace("~", "-").replace("| open  |", "|       |")
  expect holes(tiers).is_empty()
  expect holes(no_riser) == [(:front, 2)]
  expect holes("open: front\n{no_riser}").is_empty()
}

test "a fold that runs into a window doesn't turn it, if the wall goes on beside it" {
  expect holes("""
    open: top, back, left, right
    +-------+---+---+
    | front :   |   |
    +   +---+---+   +
    |   | open  |   |
    +   +-------+   +
    |               |
    +...............+
    |     base      |
    +---------------+
    """)
    == [(:front, 1)]
}

test "an opening excuses only its own place" {
  two_windows = """
    open: top, back, left, right
    +-----------------------+
    |         front         |
    +   +-------+   +---+   +
    |   | open  |   |   |   |
    +   +-------+   +---+   +
    |                       |
    +.......................+
    |         base          |
    +-----------------------+
    """
  expect holes(two_windows) == [(:front, 1)]
}

const low_front = """
          +-------+
          | open  |
          +-------+
          | front |
  +-------+.......+-------+
  |       : base  :       |
  +-------+.......+-------+
          |       |
          +       +
          |       |
          +.......+
          | OPEN  |
          +-------+
  """

test "an opening carries on across a cut, and turns across a fold" {
  expect holes(low_front).is_empty()
  expect holes(low_front.replace("open", "    ")) == [(:front, 2)]
}

test "an opening that hangs by a reverse fold turns that way" {
  outward = low_front.replace("+.......+\n        | OPEN", "+~~~~~~~+\n        | OPEN")
  expect holes(outward) == [(:top, 2)]

  // The wall hangs below the base, with its print facing in.
  stand = """
    open: front, back, left, right
    +-------+---+-------+
    | base  ~   ~ open  |
    +-------+---+-------+
    """
  expect holes(stand).is_empty()
  expect holes(stand.replace("~ open", ": open")) == [(:bottom, 2)]
}

test "a panel that says more than the word is card" {
  writing = each("open here", "OPEN  >  ")
  pattern = folded("+---+-----------+\n|   : {writing} |\n+---+-----------+").pattern
  expect pattern.openings.is_empty() and pattern.panels.size == 2
}

test "an opening that lands off the carton, or only touches a tab, excuses nothing" {
  expect holes("""
    open: front, back, left
    +-------+---+-------+
    | base  :   | open  |
    +-------+---+-------+
    """)
    == [(:top, 2)]
  expect holes("""
    open: front, back, left
    +-------+---+---+-------+
    | base  :   :tab| open  |
    +-------+---+---+-------+
    """)
    == [(:top, 2)]
}

test "an opening follows a dotted line first, and then the longest border" {
  carton = folded("""
    +---+-----------+---+
    |   | open      :   |
    +   +           +   +
    |   |           :   |
    +...+-----------+...+
    | base              |
    +-------------------+
    """)
  guides = guides_of(carton.pattern, carton.poses, carton.pattern.openings[0])
  expect guides.map(guide => guide.pose.facing()) == [:left, :bottom, :front]
}

// For some of the strip's length, the window takes all of its breadth but a square at each side.
fn strip(
  panel_at: [Int],
  breadth: Int,
  is_upright: Bool,
  window_start: Int,
  window_end: Int,
) -> Text {
  var owners = Map<Cell, Int>(), writings = Map<Cell, Text>(), is_dotted = Map<Edge, Bool>()
  for along, panel in panel_at {
    for across in 0..breadth {
      cell = if is_upright { (across, along) } else { (along, across) }
      is_window = window_start <= along < window_end and 0 < across < breadth - 1
      owners[cell] = if is_window { -1 } else { panel }
      if is_window and writings.is_empty() { writings[cell] = "open" }
    }
  }

  for cell, owner in owners {
    for direction in directions {
      other = owners.get(beside(cell, direction)) else -2
      if other != owner {
        is_dotted[edge_of(cell, direction)] = owner >= 0 and other >= 0
      }
    }
  }

  Sketch { is_dotted, cards: [], openings: [], writings }.text()
}

fn expect_same_holes(windowed_strip: Str, whole_strip: Str) {
  choice = Choice { base: "1" }
  expect uncovered_areas(folded(windowed_strip, choice))
    == uncovered_areas(folded(whole_strip, choice))
}

type Length = Int where 1 <= it <= 5
type Breadth = Int where 4 <= it <= 8

// Most of these strips don't fold into plain boxes.
test "cutting a marked window through any folds leaves the same squares uncovered" (
  lengths: [Length; 6],
  breadth: Breadth,
  is_upright: Bool,
  picks: (u8, u8),
) {
  panel_at = List.filled_by(6, panel => List.filled(lengths[panel], panel)).flat_map(run => run)
  start = 1 + Int(picks.0) % (panel_at.size - 3)
  end = start + 2 + Int(picks.1) % (panel_at.size - 2 - start)
  expect_same_holes(
    strip(panel_at, breadth, is_upright, start, end),
    strip(panel_at, breadth, is_upright, 0, 0),
  )
}

test "so does one that's as long as two narrow panels, from fold to fold" {
  panel_at = [0, 0, 0, 0, 1, 2, 3, 4, 4, 4, 5]
  expect_same_holes(strip(panel_at, 4, false, 4, 6), strip(panel_at, 4, false, 0, 0))
}

// The drawing, with its sheet turned upside down.
fn turned(text: Str) -> Text {
  width = text.lines().map(row => row.size).max() else panic("it has a row")
  rows =
    text.lines().reversed().map(row => Text.from_chars(row.pad_end(width).char_list().reversed()))
  rows.join("\n").replace("nepo", "open").replace("bat", "tab")
}

fn hole_sizes(text: Str) -> List<Int> {
  uncovered_areas(folded(text, Choice { base: "Z" })).map(area => area.squares.size).sorted()
}

// The opening hangs from two panels, by a square of dotted line each.
test "a square that two panels have an equal say in excuses neither place" {
  tied = """
                +---+
                | Z |
                +   +
                |   |
    +-----------+...+
    |               |
    +               +
    |               |
    +---+---+       +
        |   :       |
        +...+...+---+
        | open  |
        +-------+
    """
  expect hole_sizes(each(tied, turned(tied))) == [2, 6, 6, 6, 7, 12]
}

fn compare_with_turned(seed: u64) {
  var rng = random.new(seed)
  var sketch = Sketch.of(edit rng)
  base = sketch.cards.find_where(card => card.name != "tab") else return
  if sketch.openings.is_empty() or sketch.fold(base, (1, 0, 0)) is none { return }

  sketch.writings[sketch.cards[base].cells[0]] = "Z"
  expect hole_sizes(sketch.text()) == hole_sizes(turned(sketch.text()))
}

test "a random carton has the same holes whichever way up its sheet is" (seed: u64) {
  compare_with_turned(seed)
}

test "so do 3,000 fixed ones, since few have a tie" {
  set_time_limit(120s)
  for seed in 0..3000 { compare_with_turned(u64(seed)) }
}
