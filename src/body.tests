import ./helpers { folded }
import ./sides { uncovered_areas }
import ./windows { uncovered_windows }

fn bounds(low: (Int, Int, Int), high: (Int, Int, Int)) -> Bounds {
  Bounds {
    low: Point { x: 2 * low.0, y: 2 * low.1, z: 2 * low.2 },
    high: Point { x: 2 * high.0, y: 2 * high.1, z: 2 * high.2 },
  }
}

test "where steps lie over each other the lowest counts, in either order" {
  steps: List<Step> = [
    Step { panel: 0, tread: bounds((0, 0, 1), (1, 2, 1)) },
    Step { panel: 1, tread: bounds((0, 1, 2), (1, 3, 2)) },
  ]
  body = Body(bounds((0, 0, 0), (1, 4, 3)), each(steps, steps.reversed()))
  expect body.squares_on(:top).map(point => point.z / 2) == [1, 1, 2, 3]
  expect body.squares_on(:front).map(point => point.y / 2) == [0, 2, 3]
  expect body.squares_on(:back).map(point => point.y / 2) == [4, 4, 4]
}

// The back is 4 high, with a window, and a shelf folds in from it at a height of 1.
const shelved = """
  open: front, back, left, right
  +-------------------+
  |                   |
  |       base        |
  |                   |
  +...................+
  |                   |
  |   +...........+   |
  |   | step      |   |
  |   +-------+   |   |
  |   |       |   |   |
  |   +-------+---+   |
  |                   |
  +-------------------+
  """

test "a step counts as its whole rectangle" {
  expect uncovered_areas(folded(shelved)).map(area => (area.side, area.inset, area.squares.size))
    == [(:top, 0, 2), (:top, 0, 2), (:top, 3, 2)]
}

test "a window in the air above a step is off the sides, so no open: line excuses it" {
  expect uncovered_windows(folded(shelved)).size == 1
  expect uncovered_windows(folded(shelved.replace("step", "tier"))).is_empty()
}
