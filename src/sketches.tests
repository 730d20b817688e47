// Draws cartons at random, and folds them a square at a time, as a plain model for the other tests.
// It shares no code with the program.
import random { Rng }

pub type Cell = (Int, Int)

// A line between two cells is named by their sum.
pub type Edge = (Int, Int)

// A direction, or a place in half squares.
pub type Vector = (Int, Int, Int)

// Up, right, down and left on the sheet, and the arrow for each.
pub const directions: [Cell; 4] = [(0, -1), (1, 0), (0, 1), (-1, 0)]
pub const signs = ["^", ">", "v", "<"]

pub fn beside(cell: Cell, direction: Cell) -> Cell { (cell.0 + direction.0, cell.1 + direction.1) }

pub fn edge_of(cell: Cell, direction: Cell) -> Edge {
  (2 * cell.0 + direction.0, 2 * cell.1 + direction.1)
}

pub fn plus(a: Vector, b: Vector) -> Vector { (a.0 + b.0, a.1 + b.1, a.2 + b.2) }
pub fn times(v: Vector, n: Int) -> Vector { (v.0 * n, v.1 * n, v.2 * n) }
pub fn dot(a: Vector, b: Vector) -> Int { a.0 * b.0 + a.1 * b.1 + a.2 * b.2 }

// Splits cells into the groups that touch with no line between them, all in reading order.
pub fn groups(cells: [Cell], is_line: fn(Edge) -> Bool) -> List<List<Cell>> {
  var found = List<List<Cell>>(), left = Set.of(cells)
  for first in cells.sorted_by(cell => (cell.1, cell.0)) {
    var group = List<Cell>(), waiting: List<Cell> = [first]
    while waiting.pop() is some(cell) {
      if not left.has(cell) { continue }

      _ = left.swap_remove(cell)
      group.push(cell)
      for direction in directions {
        if not is_line(edge_of(cell, direction)) { waiting.push(beside(cell, direction)) }
      }
    }

    if not group.is_empty() { found.push(group.sorted_by(cell => (cell.1, cell.0))) }
  }

  found
}

// An arrow is an index in `directions`.
pub data Card { cells: List<Cell>, name: Text, arrow: Size? }

pub data Sketch {
  is_dotted: Map<Edge, Bool>,  // For each line, whether it's a fold of either kind.
  cards: List<Card>,           // In reading order.
  openings: List<List<Cell>>,
  writings: Map<Cell, Text>,
  reverse_folds: Set<Edge> = Set(),
}

// A display has larger panels, with windows inside them.
pub fn Sketch.of(edit rng: Rng, is_display: Bool = false) -> Sketch {
  var owners = Map<Cell, Int>(), hinges = Set<Edge>()
  extra = if is_display { 3 } else { 0 }
  for x in 0..rng.between(1, 4) + extra {
    for y in 0..rng.between(2, 3) + extra { owners[(x, y)] = 0 }
  }

  // A large one may have more seams than there are letters.
  is_large = not is_display and rng.below(16) == 0
  for owner in 1..if is_large { 120 } else { rng.between(2, 14) } {
    add_flap(edit owners, edit hinges, owner, extra, edit rng)
  }

  // Windows and notches.
  for window in 0..rng.below(3) {
    cell = pick(owners.keys(), edit rng)
    for each_cell in [cell, beside(cell, (1, 0))] { owners[each_cell] = -1 - window }
  }

  if is_display { pierce(edit owners, edit hinges, edit rng) }

  var is_dotted = Map<Edge, Bool>()
  for cell, owner in owners {
    for direction in directions {
      edge = edge_of(cell, direction)
      other = owners.get(beside(cell, direction))
      if other != owner {
        // A stray fold may close a ring, and tear.
        is_stray = not is_large and rng.below(60) == 0
        is_dotted[edge] = other is not none and (hinges.has(edge) or is_stray)
      } else if rng.below(40) == 0 {
        is_dotted[edge] = false  // A slit.
      }
    }
  }

  var sketch = Sketch { is_dotted, cards: [], openings: [], writings: Map() }
  for cells in groups(owners.keys(), edge => is_dotted.has(edge)) {
    sketch.write_in(cells, owners.get(cells[0]) is some(owner) and owner < 0, edit rng)
  }

  sketch
}

fn pick<T: Copy>(items: [T], edit rng: Rng) -> T { rng.choice(items) else panic("there are some") }

// Hangs a flap from a straight stretch of the outline. It stops short where it meets other card.
fn add_flap(
  edit owners: Map<Cell, Int>,
  edit hinges: Set<Edge>,
  owner: Int,
  extra: Int,
  edit rng: Rng,
) {
  way = rng.below(4)
  (direction, along) = (directions[way], directions[(way + 1) % 4])
  outline = owners.keys().filter(cell => not owners.has(beside(cell, direction)))
  newest = outline.filter(cell => owners.get(cell) == owner - 1)
  var from = pick(if newest.is_empty() or rng.chance(0.4) { outline } else { newest }, edit rng)
  parent = copy owners.get(from)
  depth = rng.between(1, 4 + extra)
  for _ in 0..rng.between(1, 4) + extra {
    if owners.get(from) != parent or owners.has(beside(from, direction)) { return }

    hinges.add(edge_of(from, direction))
    var cell = beside(from, direction)
    for _ in 0..depth {
      if owners.has(cell) { break }

      owners[cell] = owner
      cell = beside(cell, direction)
    }

    from = beside(from, along)
  }
}

// Cuts pieces from inside the panels. Some touch each other, and some hang on by a fold, as
// tongues.
fn pierce(edit owners: Map<Cell, Int>, edit hinges: Set<Edge>, edit rng: Rng) {
  inner = owners.keys().filter(
    cell => directions.all(direction => owners.get(beside(cell, direction)) == owners.get(cell))
  )
  for piece in 0..inner.size / 4 {
    cell = pick(inner, edit rng)
    for each_cell in [cell, beside(cell, pick(directions, edit rng))] {
      if inner.has(each_cell) { owners[each_cell] = -10 - piece }
    }

    if rng.below(8) == 0 { hinges.add(edge_of(cell, pick(directions, edit rng))) }
  }
}

// Makes an area an opening or a panel, or leaves it blank to drop out.
fn Sketch.write_in(edit self, cells: [Cell], is_window: Bool, edit rng: Rng) {
  has_fold =
    cells.any(cell => directions.any(direction => @is_dotted.get(edge_of(cell, direction)) == true))
  is_wide = cells.has(beside(cells[0], (1, 0))) and not @is_dotted.has(edge_of(cells[0], (1, 0)))
  if is_wide and rng.below(if is_window { 2 } else { 8 }) == 0 {
    @writings[cells[0]] = "open"
    @openings.push(copy cells)
  } else if is_window and not is_wide and not has_fold and narrow_mark(cells[0]) is some(mark) {
    @writings[cells[0]] = mark
    @openings.push(copy cells)
  } else if has_fold or not is_window {
    // Some names look like the letters of seams.
    name = pick(if has_fold { ["", "", "tab", "B"] } else { ["A", "A", "A", "tab"] }, edit rng)
    arrow = if cells.size > 1 and rng.chance(0.5) { Size.of(rng.below(4)) } else { none }
    @writings[cells[0]] = name
    if arrow is some(way) { @writings[cells[cells.size - 1]] = signs[way] }
    @cards.push(Card { cells, name, arrow })
  }
}

// Marks a third of the windows that are too narrow for "open", with either letter. Any even spread
// would do. This one takes no random number, since that would change the cartons of the fixed
// seeds, whose counts were chosen to give enough of each rare fault.
fn narrow_mark(cell: Cell) -> Text? {
  if (cell.0 + cell.1) % 3 != 0 { return none }
  if cell.0 % 2 == 0 { "o" } else { "O" }
}

// Turns some hinges the other way. Now and then it turns only part of one, which tears.
pub fn Sketch.reverse_some_folds(edit self, edit rng: Rng) {
  areas = @cards.map(card => card.cells) + @openings
  var is_reversed = Map<(Size?, Size?), Bool>()
  for (x, y), is_dotted in @is_dotted {
    if not is_dotted { continue }

    one = (x.floor_div(2), y.floor_div(2))
    other = (x - one.0, y - one.1)
    hinge = (areas.find_where(area => area.has(one)), areas.find_where(area => area.has(other)))
    if is_reversed.get_or_insert(hinge, rng.chance(0.35)) != (rng.below(300) == 0) {
      @reverse_folds.add((x, y))
    }
  }
}

// Names a card, if there's room for six letters before its arrow.
pub fn Sketch.rename(edit self, id: Size, name: Str) {
  cells = copy @cards[id].cells
  if cells.size < 3 or @is_dotted.has(edge_of(cells[0], (1, 0))) { return }

  @writings[cells[0]] = name
  @cards[id].name = name
}

// Each of these would mean something, or be refused, outside quotes.
const label_pieces = [
  "|", ":", "~", "+", "---", "...", "=", "#", " ", "^", ">", " v ", "<", "tab", "glue", "header",
  "step", "base", "bottom", "front", "open",
]

// The cells of a card that have no writing. A name may run on into the cell after its own.
pub fn Sketch.free_cells(self, id: Size) -> List<Cell> {
  @cards[id].cells.filter(
    cell => not @writings.has(cell) and not @writings.has(beside(cell, (-1, 0)))
  )
}

// Writes wording along some of a card's free cells, and returns it in reading order.
pub fn Sketch.add_wording(edit self, id: Size, edit rng: Rng) -> List<Text> {
  var free = @free_cells(id)
  var wordings = List<Text>()
  while not free.is_empty() {
    first = free.remove(0)
    var last = first, words = ""
    while free.first() == beside(last, (1, 0))
        and not @is_dotted.has(edge_of(last, (1, 0)))
        and rng.chance(0.7) {
      last = free.remove(0)
    }

    if rng.chance(0.3) { continue }

    room = 4 * (last.0 - first.0) + 1
    while words.size < room and rng.chance(0.6) { words.add(pick(label_pieces, edit rng)) }
    wording = "\"{words.first_bytes(room)}\""
    @writings[first] = wording
    wordings.push(wording)
  }

  wordings
}

pub fn Sketch.text(self) -> Text {
  var marks = Map<(Int, Int), u8>()
  for (x, y), is_dotted in @is_dotted {
    (level, upright) = if @reverse_folds.has((x, y)) {
      ("+~~~+", "+~+")
    } else if is_dotted {
      ("+...+", "+:+")
    } else {
      ("+---+", "+|+")
    }

    if x % 2 == 0 {
      for at, c in level.bytes { marks[(2 * x - 2 + at, y)] = c }
    } else {
      for at, c in upright.bytes { marks[(2 * x, y - 1 + at)] = c }
    }
  }

  for (x, y), writing in @writings {
    for at, c in writing.bytes { marks[(4 * x - 1 + at, 2 * y)] = c }
  }

  columns = marks.keys().map(place => place.0).sorted()
  rows = marks.keys().map(place => place.1).sorted()
  var text = ""
  for row in rows[0]..=rows[rows.size - 1] {
    for column in columns[0]..=columns[columns.size - 1] {
      text.push(marks.get((column, row)) else ' ')
    }

    text.push('\n')
  }

  text
}

pub fn Sketch.card_at(self, cell: Cell) -> Size? { @cards.find_where(card => card.cells.has(cell)) }

// A blank piece that's cut from inside a card.
pub data Pane { card: Size, cells: List<Cell> }

// The cells between the outermost lines, and one more all round.
fn Sketch.sheet(self) -> List<Cell> {
  xs = @is_dotted.keys().map(edge => edge.0).sorted()
  ys = @is_dotted.keys().map(edge => edge.1).sorted()
  var cells = List<Cell>()
  for y in (ys[0] - 1) / 2..=(ys[ys.size - 1] + 1) / 2 {
    for x in (xs[0] - 1) / 2..=(xs[xs.size - 1] + 1) / 2 { cells.push((x, y)) }
  }

  cells
}

// A piece is inside a card that shuts it off from the sheet's edge, with no other card between.
pub fn Sketch.panes(self) -> List<Pane> {
  sheet = @sheet()
  no_card = sheet.filter(cell => @card_at(cell) is none)
  gaps = groups(no_card, _ => false)
  pieces = groups(no_card, edge => @is_dotted.has(edge)).filter(piece => not @openings.has(piece))
  var panes = List<Pane>()
  for id, card in @cards {
    for hole in groups(sheet.filter(cell => not card.cells.has(cell)), _ => false)[1..] {
      for gap in gaps.filter(gap => hole.has(gap[0])) {
        if not gap.any(
          cell => directions.any(direction => card.cells.has(beside(cell, direction)))
        ) {
          continue
        }

        for cells in pieces.filter(piece => gap.has(piece[0])) {
          panes.push(Pane { card: id, cells })
        }
      }
    }
  }

  panes.sorted_by(pane => (pane.cells[0].1, pane.cells[0].0))
}

// Where a cell's middle is in the text.
pub fn Sketch.position(self, cell: Cell) -> Text {
  margin = @sheet()[0]
  "line {2 * (cell.1 - margin.1)}, column {4 * (cell.0 - margin.0) - 1}"
}

// Where a square's middle is, and the directions of its right, its down and its print.
pub data Tile { middle: Vector, right: Vector, down: Vector, out: Vector }

pub fn Tile.toward(self, direction: Cell) -> Vector {
  plus(times(@right, direction.0), times(@down, direction.1))
}

// The square that's some way off, with no fold between.
pub fn Tile.slid(self, offset: Cell) -> Tile {
  Tile { ..self, middle: plus(@middle, times(@toward(offset), 2)) }
}

// The next square, round a fold.
pub fn Tile.rolled(self, direction: Cell, is_reversed: Bool) -> Tile {
  sign = if is_reversed { 1 } else { -1 }
  Tile {
    middle: plus(plus(@middle, @toward(direction)), times(@out, sign)),
    right: if direction.0 == 0 { @right } else { times(@out, sign * direction.0) },
    down: if direction.1 == 0 { @down } else { times(@out, sign * direction.1) },
    out: times(@toward(direction), -sign),
  }
}

// Places each square that's joined to the base, whose right is given. Returns none if they tear.
pub fn Sketch.fold(self, base: Size, right: Vector) -> Map<Cell, Tile>? {
  first = Tile { middle: (1, 1, 0), right, down: (-right.1, right.0, 0), out: (0, 0, -1) }
  var tiles = Map<Cell, Tile>(), waiting: List<(Cell, Tile)> = [(@cards[base].cells[0], first)]
  while waiting.pop() is some((cell, tile)) {
    if @card_at(cell) is none { continue }
    if tiles.get(cell) is some(placed) {
      if placed == tile { continue }
      return none
    }

    tiles[cell] = tile
    for direction in directions {
      edge = edge_of(cell, direction)
      match @is_dotted.get(edge) {
        none => waiting.push((beside(cell, direction), tile.slid(direction)))
        some(true) =>
          waiting.push((beside(cell, direction), tile.rolled(direction, @reverse_folds.has(edge))))
        some(false) => {}
      }
    }
  }

  tiles
}
