// These tests work the other way round from the program. They start from a box whose faults are
// known, unfold it into a drawing, and expect the program to find just those faults. They share no
// geometry with it.
import ./helpers { folded }
import ./labels { Tilt }
import ./seams { find_seams }
import ./stance { Choice }

type Cell = (Int, Int)
type Vector = (Int, Int, Int)

fn negated(v: Vector) -> Vector { (-v.0, -v.1, -v.2) }
fn extent(size: Vector, v: Vector) -> Int { (size.0 * v.0 + size.1 * v.1 + size.2 * v.2).abs() }

table Way | sign: Str {
  north   | "^"
  east    | ">"
  south   | "v"
  west    | "<"
}

// A rectangle on the sheet, and the directions in space of its right, its down and its print.
data Face { x: Int, y: Int, width: Int, height: Int, right: Vector, down: Vector, out: Vector }

fn Face.cells(self) -> List<Cell> {
  List.filled_by(@width * @height, at => (@x + at % @width, @y + at / @width))
}

fn Face.pointing(self, way: Way) -> Vector {
  match way {
    :north => negated(@down)
    :east => @right
    :south => @down
    :west => negated(@right)
  }
}

// The face that's round one of its edges, laid flat beside it.
fn Face.beside(self, way: Way, depth: Int) -> Face {
  out = @pointing(way)
  match way {
    :north => Face { ..self, y: @y - depth, height: depth, down: @out, out }
    :south => Face { ..self, y: @y + @height, height: depth, down: negated(@out), out }
    :west => Face { ..self, x: @x - depth, width: depth, right: @out, out }
    :east => Face { ..self, x: @x + @width, width: depth, right: negated(@out), out }
  }
}

// Draws numbered pieces, with dotted lines between the pairs in `hinges`, and a slit to the right
// of each cell in `slits`.
fn draw(pieces: [List<Cell>], hinges: [(Int, Int)], writings: [Text], slits: [Cell] = []) -> Text {
  var owners = Map<Cell, Int>(), marks = Map<Cell, u8>()
  for index, piece in pieces {
    for cell in piece { owners[cell] = index }
  }

  for (x, y), owner in owners {
    for (dx, dy) in [(0, -1), (0, 1), (-1, 0), (1, 0)] {
      other = owners.get((x + dx, y + dy)) else -1
      if other == owner { continue }

      is_fold = hinges.has((owner, other)) or hinges.has((other, owner))
      (column, row) = (4 * x + 2 + 2 * dx, 2 * y + 1 + dy)
      if dx == 0 {
        for at in -2..=2 {
          marks[(column + at, row)] = if at.abs() == 2 { '+' } else if is_fold { '.' } else { '-' }
        }
      } else {
        for at in -1..=1 {
          marks[(column, row + at)] = if at != 0 { '+' } else if is_fold { ':' } else { '|' }
        }
      }
    }
  }

  for (x, y) in slits { marks[(4 * x + 4, 2 * y + 1)] = '|' }
  for index, writing in writings {
    (x, y) = pieces[index][0]
    for at, c in writing.bytes { marks[(4 * x + 1 + at, 2 * y + 1)] = c }
  }

  columns = marks.keys().map(cell => cell.0).sorted()
  rows = marks.keys().map(cell => cell.1).sorted()
  var text = ""
  for row in rows[0]..=rows[rows.size - 1] {
    for column in columns[0]..=columns[columns.size - 1] {
      text.push(marks.get((column, row)) else ' ')
    }

    text.push('\n')
  }

  text
}

table side_name(out: Vector) -> Str {
  (0, -1, 0) => "front"
  (1, 0, 0)  => "right"
  (0, 1, 0)  => "back"
  (-1, 0, 0) => "left"
  (0, 0, 1)  => "top"
  else       => "bottom"
}

const face_names = ["a", "b", "c", "d", "e", "f"]

// The faces of a box laid flat, with the base first.
data Net { faces: List<Face>, hinges: List<(Int, Int)>, folded_length: Int }

fn unfolded(size: Vector, face_count: Int, picks: [u8; 6]) -> Net {
  base = Face {
    x: 0,
    y: 0,
    width: size.0,
    height: size.1,
    right: (1, 0, 0),
    down: (0, 1, 0),
    out: (0, 0, -1),
  }

  var faces: List<Face> = [base], hinges = List<(Int, Int)>(), folded_length = 0
  while faces.size < face_count {
    options =
      free_edges(faces, (face, way) => not faces.any(other => other.out == face.pointing(way)))
    (parent, way) = options[Int(picks[faces.size]) % options.size]
    face = faces[parent].beside(way, extent(size, faces[parent].out))
    folded_length += if way is :north | :south { face.width } else { face.height }
    hinges.push((parent, faces.size))
    faces.push(face)
  }

  Net { faces, hinges, folded_length }
}

type Length = Int where 1 <= it <= 4
type FaceCount = Int where 5 <= it <= 6

test "an unfolded box folds up again, with just the faults that it was given" (
  lengths: [Length; 3],
  face_count: FaceCount,
  picks: [u8; 6],
  arrows: [Way; 6],
  tab_depth: Length,
) {
  size = (lengths[0], lengths[1], lengths[2])
  net = unfolded(size, face_count, picks)
  faces = net.faces
  var hinges = net.hinges

  // A glue tab goes on any edge that has room for it.
  var pieces = faces.map(face => face.cells())
  taken = Set.of(pieces.flat_map(piece => piece))
  options = free_edges(
    faces,
    (face, way) => not face.beside(way, tab_depth).cells().any(cell => taken.has(cell)),
  )
  (parent, way) = options[Int(picks[0]) % options.size]
  tab = faces[parent].beside(way, tab_depth)
  hinges.push((parent, pieces.size))
  pieces.push(tab.cells())
  tab_lands =
    faces.any(face => face.out == tab.out) and tab_depth <= extent(size, faces[parent].out)

  writings =
    List.filled_by(faces.size, index => "{face_names[index]} {arrows[index].sign}") + ["tab"]
  carton = folded(draw(pieces, hinges, writings), Choice { base: face_names[0] })
  :folds(faults) = inspect(carton) else panic("a net can't tear")

  expect (carton.bounds.length(:right), carton.bounds.length(:back), carton.bounds.length(:top))
    == size
  expect faults.loose.is_empty() and faults.crossings.is_empty() and not faults.stays_flat
  expect faults.tabs.is_empty() == tab_lands

  missing = [(0, -1, 0), (1, 0, 0), (0, 1, 0), (-1, 0, 0), (0, 0, 1)].filter(
    out => not faces.any(face => face.out == out)
  )
  expect faults.uncovered.map(area => (copy area.side.name, area.squares.size))
    == missing.map(out => (copy side_name(out), size.0 * size.1 * size.2 / extent(size, out)))

  var tilts = List<(Text, Tilt)>()
  for index, face in faces {
    rise = face.pointing(arrows[index]).2
    if face.out.2 == 0 and rise < 1 {
      tilts.push((copy face_names[index], if rise < 0 { :upside_down } else { :sideways }))
    }
  }

  expect faults.labels
      .map(label => (carton.pattern.panels[label.panel].name, label.tilt))
      .sorted_by(found => found.0)
    == tilts

  // Of a box's twelve edges, five are folds and the rest are seams.
  if face_count == 6 {
    seams = find_seams(carton)
    expect seams.size == 7 and seams.all(seam => seam.lips.size == 2)
    expect seams.sum(seam => seam.length) == 4 * (size.0 + size.1 + size.2) - net.folded_length
  }
}

type Roomy = Int where 4 <= it <= 6
type Depth = Int where 1 <= it <= 7
type Wall = Int where 0 <= it < 4

// A window takes up all of its face but a rim that's one square wide.
type Feature = plain | slit | window | open_window

fn Face.inside(self) -> List<Cell> {
  Face { ..self, x: @x + 1, y: @y + 1, width: @width - 2, height: @height - 2 }.cells()
}

// Where a direction points once the box is turned so that `front` faces the front.
fn turned(v: Vector, front: Vector) -> Vector {
  (v.1 * front.0 - v.0 * front.1, -(v.0 * front.0 + v.1 * front.1), v.2)
}

test "a box with windows, slits, several tabs and a chosen front has just its known faults" (
  lengths: [Roomy; 3],
  picks: [u8; 6],
  features: [Feature; 6],
  arrows: [Way; 6],
  tabs: [(u8, Depth); 3],
  wall: Wall,
  open_side: Side?,
) {
  size = (lengths[0], lengths[1], lengths[2])
  net = unfolded(size, 6, picks)
  faces = net.faces
  front = faces.filter(face => face.out.2 == 0)[wall].out

  var pieces = faces.map(face => face.cells()), hinges = net.hinges, slits = List<Cell>()
  var writings = List.filled_by(6, index => "{face_names[index]} {arrows[index].sign}")
  var holes = List<(Text, Int)>(), tilts = List<(Text, Tilt)>()
  for index, face in faces {
    side = side_name(turned(face.out, front))
    if features[index] is :slit { slits.push((face.x + 1, face.y + 1)) }
    if features[index] is :window | :open_window {
      pieces.push(face.inside())
      pieces[index].retain(cell => not face.inside().has(cell))
      writings.push(if features[index] is :open_window { "open" } else { "" })
    }

    if features[index] is :window and open_side?.name != side {
      holes.push((copy side, face.inside().size))
    }

    pointing = face.pointing(arrows[index])
    proper = if side == "top" { negated(front) } else { (0, 0, 1) }
    if side != "bottom" and pointing != proper {
      tilts.push(
        (copy face_names[index], if pointing == negated(proper) { :upside_down } else { :sideways })
      )
    }
  }

  // A tab lies along one edge of a face. It's bare over a window, and beyond the far edge.
  var bare_tabs = List<(Int, Int)>(), overhangs = List<(Vector, Vector)>(), collisions = 0
  for (pick, depth) in tabs {
    taken = Set.of(pieces.flat_map(piece => piece))
    options = free_edges(
      faces,
      (face, way) => not face.beside(way, depth).cells().any(cell => taken.has(cell)),
    )
    (parent, way) = options[Int(pick) % options.size]
    tab = faces[parent].beside(way, depth)
    hinges.push((parent, pieces.size))
    pieces.push(tab.cells())
    writings.push("tab")

    (length, room) = (tab.cells().size / depth, extent(size, faces[parent].out))
    under = faces.find_where(face => face.out == tab.out) else panic("the box has six faces")
    over_window = if features[under] is :window | :open_window {
      (length - 2) * min(depth - 1, room - 2)
    } else {
      0
    }

    bare = over_window + length * max(depth - room, 0)
    if bare > 0 { bare_tabs.push((tab.cells().size, bare)) }

    // Two tabs that overhang the same edge of the box, one from each side, cross there.
    if depth > room {
      onward = negated(faces[parent].out)
      collisions += overhangs.count(other => other == (onward, tab.out))
      overhangs.push((tab.out, onward))
    }
  }

  open_line = if open_side is some(side) { "open: {side.name}\n" } else { "" }
  front_name = face_names[faces.find_where(face => face.out == front) else panic("it's a wall")]
  choice = Choice { base: face_names[0], front: front_name }
  carton = folded(open_line + draw(pieces, hinges, writings, slits), choice)
  :folds(faults) = inspect(carton) else panic("a net can't tear")
  panels = carton.pattern.panels

  expect carton.bounds.length(:back) == extent(size, front)
  expect carton.bounds.length(:right) == size.0 + size.1 - extent(size, front)
  expect carton.bounds.length(:top) == size.2
  expect faults.loose.is_empty() and not faults.stays_flat
  expect faults.crossings.size == collisions
  expect faults.uncovered.map(area => (copy area.side.name, area.squares.size)).sorted()
    == holes.sorted()
  expect faults.tabs.map(tab => (panels[tab.panel].squares.size, tab.unsupported)).sorted()
    == bare_tabs.sorted()
  expect faults.labels
      .map(label => (panels[label.panel].name, label.tilt))
      .sorted_by(found => found.0)
    == tilts
}

fn free_edges(faces: [Face], is_free: fn(Face, Way) -> Bool) -> List<(Int, Way)> {
  var edges = List<(Int, Way)>()
  for index, face in faces {
    for way in Way.all {
      if is_free(face, way) { edges.push((index, way)) }
    }
  }

  edges
}

// Every shape of six squares, counting turned and mirrored ones separately.
fn hexominoes() -> List<List<Cell>> {
  var shapes: List<List<Cell>> = [[(0, 0)]]
  for _ in 1..6 {
    var grown = Set<List<Cell>>()
    for shape in shapes {
      for (x, y) in shape {
        for cell in [(x + 1, y), (x - 1, y), (x, y + 1), (x, y - 1)] {
          if shape.has(cell) { continue }
          cells = (shape + [cell]).sorted()
          grown.add(cells.map(each_cell => (each_cell.0 - cells[0].0, each_cell.1 - cells[0].1)))
        }
      }
    }

    shapes = grown.keys()
  }

  shapes
}

// It's well known that a cube has 11 nets. They make 64 when they're turned and mirrored.
test "of the 216 shapes of six squares, 64 fold into a cube" {
  every_pair = List.filled_by(36, at => (at / 6, at % 6))
  shapes = hexominoes()
  expect shapes.size == 216
  expect shapes.count(shape => {
    carton =
      folded(draw(shape.map(cell => List.filled(1, cell)), every_pair, []), Choice { base: "1" })
    inspect(carton) is :folds(faults) and faults.uncovered.is_empty()
  }) == 64
}
