import ./drawing
import ./pattern { Pattern }
import ./space { Point, Side }

const floor = Pose { origin: Point { x: 0, y: 0, z: 0 }, across: :right, down: :back }

fn facings(text: Str) -> List<Side?> {
  panels = Pattern.of(drawing.parse(text)).panels
  poses = fold(panels, 0, floor)
  List.filled_by(panels.size, id => poses.get(id).map(pose => pose.facing()))
}

fn tear(text: Str) -> Tear? {
  panels = Pattern.of(drawing.parse(text)).panels
  first_tear(panels, fold(panels, 0, floor))
}

test "a strip rolls up into a tube" {
  strip = """
    +---+---+---+---+
    |   :   :   :   |
    +---+---+---+---+
    """
  expect facings(strip) == [:bottom, :right, :top, :left]
  expect tear(strip) is none
}

test "nothing is placed across a cut" {
  expect facings("""
    +---+---+---+---+
    |   :   |   :   |
    +---+---+---+---+
    """)
    == [:bottom, :right, none, none]
}

test "four folds that meet at a corner tear, unless one is cut" {
  corner = """
    +---+---+
    |   :   |
    +...+...+
    |   :   |
    +---+---+
    """
  expect tear(corner) == Tear { panel: 2, neighbor: 3, edge: Spot { x: 2, y: 3 } }
  expect tear(corner.replace("...+...", "...+---")) is none
}

test "two hinges between the same panels have to be in line" {
  expect tear("""
    +---+---+---+
    |           |
    +...+---+...+
    |           |
    +---+---+---+
    """)
    is none
  expect tear("""
    +---+---+
    |       |
    +...+   +
    |   |   |
    +   +...+
    |       |
    +---+---+
    """)
    is some(Tear { panel: 0, neighbor: 1, .. })
}

test "a hinge can't bend both ways" {
  expect tear("+-------+\n|       |\n+...+~~~+\n|       |\n+-------+") is not none
  expect tear("+-------+\n|       |\n+~~~~~~~+\n|       |\n+-------+") is none
}
