// Most of these tests compare whole sections of the report with a plain model's, on random cartons.
import random
import ./main { examine }
import ./sketches {
  Cell, Edge, Pane, Sketch, Tile, Vector, beside, directions, dot, edge_of, groups, plus, signs,
  times,
}
import ./stance { Choice }

// A sketch as the model folds it, and the program's report on it.
data Trial {
  sketch: Sketch,
  tiles: Map<Cell, Tile>?,
  open_side: Text?,
  choice: Choice,
  report: Text,
}

// A display has large panels, windows and headers. A tiered carton has reverse folds and steps.
table Style      | is_display: Bool | is_tiered: Bool {
  plain          | false            | false
  display        | true             | false
  tiered         | false            | true
  tiered_display | true             | true
}

// Each side's name, the way that it faces, and the right and the down of its view.
const outlooks: [(Str, Vector, Vector, Vector); 6] = [
  ("front", (0, -1, 0), (1, 0, 0), (0, 0, -1)),
  ("right", (1, 0, 0), (0, 1, 0), (0, 0, -1)),
  ("back", (0, 1, 0), (-1, 0, 0), (0, 0, -1)),
  ("left", (-1, 0, 0), (0, -1, 0), (0, 0, -1)),
  ("top", (0, 0, 1), (1, 0, 0), (0, -1, 0)),
  ("bottom", (0, 0, -1), (1, 0, 0), (0, 1, 0)),
]

fn side_name(out: Vector) -> Text {
  outlooks.first_where(side => side.1 == out)?.0 else panic("it's a side")
}

// Returns none if the sketch has nothing to stand on.
fn Trial.of(seed: u64, style: Style) -> Trial? {
  var rng = random.new(seed)
  var sketch = Sketch.of(edit rng, style.is_display)
  if style.is_tiered { sketch.reverse_some_folds(edit rng) }

  ids = List.filled_by(sketch.cards.size, id => id)
  for id in ids {
    if style.is_display and rng.chance(0.4) {
      sketch.rename(id, "Header")
    } else if style.is_tiered and rng.chance(0.7) {
      sketch.rename(id, "Step")
    }
  }

  base = try rng.choice(ids.filter(id => sketch.cards[id].name != "tab"))
  var tiles = sketch.fold(base, (1, 0, 0))

  // A carton that tears has no walls, and has to be reported whichever panel is chosen.
  walls = match tiles {
    some(placed) => ids.filter(id => placed.get(sketch.cards[id].cells[0])?.out.2 == 0)
    none => ids
  }

  front = if rng.chance(0.6) { rng.choice(walls) } else { none }
  if tiles is not none and front is some(id) {
    for right in [(1, 0, 0), (0, 1, 0), (-1, 0, 0), (0, -1, 0)] {
      turned = sketch.fold(base, right) else panic("turning can't tear it")
      if turned.get(sketch.cards[id].cells[0])?.out == (0, -1, 0) { tiles = turned }
    }
  }

  open_side = outlooks.get(rng.below(12)).map(side => copy side.0)
  choice = Choice { base: "{base + 1}", front: front.map(id => "{id + 1}") }
  Trial { sketch, tiles, open_side, choice, report: report_on(sketch, open_side, choice) }
}

fn report_on(sketch: Sketch, open_side: Text?, choice: Choice) -> Text {
  open_line = if open_side is some(name) { "open: {name}\n" } else { "" }
  examine(sketch.text() + open_line, choice).text
}

// The lines under the heading that begins this way.
fn Trial.section(self, heading: Str) -> List<Text> {
  var lines = List<Text>(), is_inside = false
  for line in @report.lines() {
    if line.starts_with("  ") {
      if is_inside { lines.push(line[2..]) }
    } else if not line.is_empty() {
      is_inside = line.starts_with(heading)
    }
  }

  lines
}

fn Trial.title(self, id: Size) -> Text { "{id + 1} {@sketch.cards[id].name}".trim() }
fn Trial.is_tab(self, id: Size) -> Bool { @sketch.cards[id].name == "tab" }

fn Trial.tile(self, cell: Cell) -> Tile? {
  if @tiles is some(tiles) { tiles.get(cell) } else { none }
}

// A square that has a place in the carton.
data Square { id: Size, cell: Cell, tile: Tile }

fn Trial.squares(self) -> List<Square> {
  var squares = List<Square>()
  for id, card in @sketch.cards {
    for cell in card.cells {
      squares.push(Square { id, cell, tile: @tile(cell) else continue })
    }
  }

  squares
}

fn Trial.solid_squares(self) -> List<Square> { @squares().filter(square => not @is_tab(square.id)) }

fn reach_of(squares: [Square], direction: Vector) -> Int {
  reaches = squares.map(
    square => dot(square.tile.middle, direction) + 1 - dot(square.tile.out, direction).abs()
  )
  reaches.max() else panic("the base has a square")
}

// How far the carton reaches in a direction.
fn Trial.reach(self, direction: Vector) -> Int { reach_of(@solid_squares(), direction) }

fn Trial.is_header(self, id: Size) -> Bool {
  card = @sketch.cards[id]
  card.name == "Header" and @tile(card.cells[0])?.out.2 == 0
}

fn Trial.body_reach(self, direction: Vector) -> Int {
  if direction != (0, 0, 1) { return @reach(direction) }

  top = reach_of(@solid_squares().filter(square => not @is_header(square.id)), direction)
  if top + @reach((0, 0, -1)) > 0 { top } else { @reach(direction) }
}

// The squares of each step.
fn Trial.treads(self) -> List<List<Square>> {
  bottom = -@reach((0, 0, -1))
  @solid_squares()
    .filter(square => @sketch.cards[square.id].name == "Step")
    .filter(square => square.tile.out == (0, 0, 1) and square.tile.middle.2 > bottom)
    .group_by(square => square.id)
    .values()
}

fn Trial.length(self, direction: Vector) -> Int {
  (@reach(direction) + @reach(times(direction, -1))) / 2
}

fn Trial.overlaps(self) -> List<Text> {
  stacks = @squares()
    .group_by(square => square.tile.middle)
    .values()
    .map(stack => stack.map(square => square.id))
  var lines = List<Text>()
  for stack, repeats in stacks.filter(stack => stack.size > 1).sorted().group_by(stack => stack) {
    titles = stack.map(id => @title(id))
    lines.push(
      "{titles[..titles.size - 1].join(", ")} and {titles[titles.size - 1]}: {repeats.size.with_noun("square")}"
    )
  }

  lines
}

fn Trial.loose_panels(self) -> List<Text> {
  var lines = List<Text>()
  for id, card in @sketch.cards {
    if @tile(card.cells[0]) is none {
      lines.push("Loose panel: no folds join panel {@title(id)} to the base.")
    }
  }

  lines
}

// Two panels collide where both run across the same edge unbroken, and not in the same plane.
fn Trial.collisions(self) -> List<Text> {
  var passing = Map<Vector, List<Square>>(), pairs = Set<(Size, Size)>()
  for square in @squares() {
    for direction in directions {
      if @sketch.is_dotted.has(edge_of(square.cell, direction)) { continue }
      passing.get_or_insert(plus(square.tile.middle, square.tile.toward(direction)), [])
        .push(square)
    }
  }

  for _, squares in passing {
    for one in squares {
      for other in squares {
        if one.id < other.id and dot(one.tile.out, other.tile.out) == 0 {
          pairs.add((one.id, other.id))
        }
      }
    }
  }

  pairs.keys()
    .sorted()
    .map(
      ((
        one,
        other,
      )) => "Collision: panels {@title(one)} and {@title(other)} pass through each other."
    )
}

fn Trial.misplaced_tabs(self) -> List<Text> {
  solid = @solid_squares().map(square => square.tile.middle)
  var lines = List<Text>()
  for id, card in @sketch.cards {
    bare = card.cells.count(cell => not (@tile(cell) is some(tile) and solid.has(tile.middle)))
    if not @is_tab(id) or bare == 0 { continue }

    detail = if bare == card.cells.size {
      "doesn't land on any panel"
    } else {
      "has no panel behind {bare} of its {card.cells.size} squares"
    }

    lines.push("Misplaced glue tab: panel {@title(id)} {detail}.")
  }

  lines
}

fn Trial.tilted_labels(self) -> List<Text> {
  var lines = List<Text>()
  for id, card in @sketch.cards {
    (some(tile), some(way)) = (@tile(card.cells[0]), card.arrow) else continue
    if tile.out.2 < 0 or (tile.out.2 > 0 and @choice.front is none) { continue }

    pointing = tile.toward(directions[way])
    uprightness = if tile.out.2 == 0 { pointing.2 } else { pointing.1 }
    if uprightness > 0 { continue }

    kind = if uprightness < 0 { "Upside-down" } else { "Sideways" }
    lines.push(
      "{kind} label: the {signs[way]} on panel {@title(id)} ends up on the {side_name(tile.out)}, pointing to the {side_name(pointing)}."
    )
  }

  lines
}

// The middle of each square of a side's view, by its column and row.
fn Trial.view_squares(self, out: Vector, right: Vector, down: Vector) -> Map<Cell, Vector> {
  var middles = Map<Cell, Vector>()
  (left, top) = (-@reach(times(right, -1)), -@reach(times(down, -1)))
  plane = times(out, @body_reach(out))
  for row in 0..@length(down) {
    for column in 0..@length(right) {
      middles[(column, row)] =
        plus(plane, plus(times(right, left + 2 * column + 1), times(down, top + 2 * row + 1)))
    }
  }

  middles
}

// The middle of each cube of the body.
fn Trial.cubes(self) -> Set<Vector> {
  (top, treads) =
    (@body_reach((0, 0, 1)), @treads().map(tread => tread.map(square => square.tile.middle)))
  var cubes = Set<Vector>()
  for (x, y, bottom) in @view_squares((0, 0, -1), (1, 0, 0), (0, 1, 0)).values() {
    under = treads.filter(
      tread => tread.any(middle => middle.0 <= x)
        and tread.any(middle => middle.0 >= x)
        and tread.any(middle => middle.1 <= y)
        and tread.any(middle => middle.1 >= y)
    )
    for z in bottom + 1..top by 2 {
      if not under.any(tread => tread[0].2 < z) { cubes.add((x, y, z)) }
    }
  }

  cubes
}

// The middle of each square of a side, by how far it's set in, and its column and row in the view.
fn Trial.side_squares(self, out: Vector, right: Vector, down: Vector) -> Map<(Int, Cell), Vector> {
  (cubes, length) = (@cubes(), @length(out))
  var middles = Map<(Int, Cell), Vector>()
  for cell, start in @view_squares(out, right, down) {
    for inset in 0..=length {
      middle = plus(start, times(out, -2 * inset))
      is_face = cubes.has(plus(middle, times(out, -1))) and not cubes.has(plus(middle, out))
      if is_face or length == 0 { middles[(inset, cell)] = middle }
    }
  }

  middles
}

// Whether the cards along an opening, each with the way into it, end in a fold short of the cell.
fn Trial.is_round_corner(self, cards: [(Cell, Cell)], cell: Cell) -> Bool {
  lines = @sketch.is_dotted
  directions.any(direction => {
    last = cards.map(card => along(card.0, direction)).max() else panic("there's a card")
    along(cell, direction) > last and cards.any(((card, inward)) => {
      // The fold is on the card itself, or on the next square along the cut.
      folders: List<Cell> = if inward == direction {
        directions
          .filter(way => along(way, direction) == 0 and not lines.has(edge_of(card, way)))
          .map(way => beside(card, way))
      } else {
        [card]
      }

      along(card, direction) == last
        and along(inward, direction) >= 0
        and lines.get(edge_of(card, inward)) == false
        and folders.any(folder => lines.get(edge_of(folder, direction)) == true)
    })
  })
}

fn along(cell: Cell, direction: Cell) -> Int { cell.0 * direction.0 + cell.1 * direction.1 }

fn Trial.surface(self) -> Set<Vector> {
  Set.of(outlooks.flat_map(side => @side_squares(side.1, side.2, side.3).values()))
}

// Where the openings land.
fn Trial.opened(self) -> Set<Vector> {
  surface = @surface()
  reaches = outlooks.map(side => (side.1, @reach(side.1)))
  top = @body_reach((0, 0, 1))
  var opened = Set<Vector>()
  for opening in @sketch.openings {
    // Each way to lay the opening, as the tile of the cell (0, 0), with its length of border.
    var says = Map<(Bool, Tile), Int>(), cards_along = Map<Tile, List<(Cell, Cell)>>()
    var from_headers = Set<Tile>()
    for cell in opening {
      for direction in directions {
        neighbor = beside(cell, direction)
        back = (-direction.0, -direction.1)
        (some(id), some(tile)) = (@sketch.card_at(neighbor), @tile(neighbor)) else continue
        if @is_tab(id) { continue }

        is_dotted = @sketch.is_dotted.get(edge_of(cell, direction)) == true
        is_reversed = @sketch.reverse_folds.has(edge_of(cell, direction))
        here = if is_dotted { tile.rolled(back, is_reversed) } else { tile.slid(back) }
        way = here.slid((-cell.0, -cell.1))
        says.increment((is_dotted, way))
        cards_along.get_or_insert(way, []).push((neighbor, back))
        if @is_header(id) { from_headers.add(way) }
      }
    }

    for cell in opening {
      places = says
        .filter((way, _) => not @is_round_corner(cards_along.get(way.1) else [], cell))
        .filter((way, _) => from_headers.has(way.1) or way.1.slid(cell).middle.2 <= top)
        .map((way, length) => ((way.0, length), way.1.slid(cell).middle))
        .filter(place => reaches.all(((out, reach)) => dot(place.1, out) <= reach))
      best = places.max() else continue
      if places.any(place => place.0 == best.0 and place.1 != best.1) { continue }
      if surface.has(best.1) { opened.add(best.1) }
    }
  }

  opened
}

fn outline(cells: [Cell]) -> Text {
  (columns, rows) = (cells.map(cell => cell.0).sorted(), cells.map(cell => cell.1).sorted())
  (width, height) = (columns[cells.size - 1] - columns[0] + 1, rows[cells.size - 1] - rows[0] + 1)
  count = if cells.size == width * height { "" } else { "{cells.size} squares within " }
  "{count}{width} x {height}"
}

fn Trial.uncovered_areas(self, opened: Set<Vector>) -> List<Text> {
  solid = Set.of(@solid_squares().map(square => square.tile.middle))
  var lines = List<Text>()
  for (name, out, right, down) in outlooks {
    if @open_side == name { continue }

    middles = @side_squares(out, right, down)
    holes = middles.filter((_, middle) => not solid.has(middle) and not opened.has(middle)).keys()
    for inset, plane in holes.sorted().group_by(hole => hole.0) {
      place = if inset == 0 { "the {name}" } else { "the {name}, set in {inset}" }
      for area in groups(plane.map(hole => hole.1), _ => false) {
        column = area.map(cell => cell.0).sorted()[0]
        lines.push(
          if area.size == middles.size {
            "Open side: nothing covers {place} ({outline(area)})."
          } else {
            "Uncovered area: {outline(area)} on {place}, from column {column + 1}, row {area[0].1 + 1} of its view."
          }
        )
      }
    }
  }

  lines
}

// Where the squares of a window end up, if that's off the body's sides and no card is there.
fn Trial.gaping(self, pane: Pane) -> List<Vector> {
  first = @sketch.cards[pane.card].cells[0]
  tile = @tile(first) else return []
  if @is_tab(pane.card) { return [] }

  (surface, solid) = (@surface(), @solid_squares().map(square => square.tile.middle))
  pane.cells
    .map(cell => tile.slid((cell.0 - first.0, cell.1 - first.1)).middle)
    .filter(middle => not surface.has(middle) and not solid.has(middle))
}

fn Trial.uncovered_windows(self) -> List<Text> {
  @sketch.panes()
    .filter(pane => not @gaping(pane).is_empty())
    .map(
      pane => "Uncovered area: {outline(pane.cells)} cut out of panel {@title(pane.card)}"
        + " at {@sketch.position(pane.cells[0])}."
    )
}

// The panel that shows at a place, by the rule in NOTES.md.
fn Trial.showing(self, stack: [Square]) -> Size? {
  stack.max_by(square => {
    card = @sketch.cards[square.id]
    (not @is_tab(square.id), card.arrow is not none, card.cells.size, -square.id)
  })?.id
}

// One square's length of an edge, as the row of matching edges names it.
data Rim { edge: Edge, direction: Cell, point: Vector, name: Text }

fn Trial.rims(self) -> List<Rim> {
  var rims = List<Rim>()
  for _, stack in @squares().group_by(square => square.tile.middle) {
    for Square { id, cell, tile } in stack {
      for direction in directions {
        edge = edge_of(cell, direction)
        is_dotted = @sketch.is_dotted.get(edge) else continue
        name = match @sketch.card_at(beside(cell, direction)) {
          some(other) if other == id or is_dotted => {
            if direction.0 + direction.1 < 0 { continue }
            if is_dotted {
              "fold of {@title(id)} and {@title(other)}"
            } else {
              "slit in {@title(id)}"
            }
          }
          else => if @showing(stack) == id { @title(id) } else { continue }
        }

        rims.push(Rim { edge, direction, point: plus(tile.middle, tile.toward(direction)), name })
      }
    }
  }

  rims
}

// Reads each run of capitals in the flat pattern as a person would, and finds the edge that it's
// on.
fn Trial.lettered_rims(self, rims: [Rim], name_width: Int) -> List<(Text, Rim)> {
  picture = @section("Flat pattern")
  edges = @sketch.is_dotted.keys()
  (some(left), some(top), some(margin)) = (
    edges.map(edge => edge.0).min(),
    edges.map(edge => edge.1).min(),
    picture.filter_map(row => row.find('+')).min(),
  ) else panic("there's an outline")

  var found = List<(Text, Rim)>()
  for row, line in picture {
    var end = 0
    for run in line.bytes.chunks_by(c => c is 'A'..='Z') {
      start = end
      end += run.size
      if run[0] is not 'A'..='Z' { continue }

      marked = rims.filter(rim => {
        column = margin + (rim.edge.0 - left) * (name_width + 1)
        is_its_side = if rim.direction.0 + rim.direction.1 > 0 {
          end == column
        } else {
          start == column + 1
        }

        rim.edge.1 - top == row
          and (start <= column < end or (is_its_side and line[column] is '|' | '/'))
      })

      expect marked.size == 1
      found.push((copy line[start..end], marked[0]))
    }
  }

  found
}

// Returns a line for each seam, and one more if a cut had a letter on one of its sides.
fn Trial.compare_letters(self) -> List<Text> {
  rims = @rims()
  meetings = rims.group_by(rim => rim.point)
  rows = @section("Matching edges").map(row => row.words().list())
  lettered =
    @lettered_rims(rims, rows.last().map(row => row[0].size) else 1).group_by(found => found.0)
  expect lettered.keys().sorted() == rows.map(row => copy row[0]).sorted()

  for row in rows {
    marked = (lettered.get(row[0]) else panic("it was just compared")).map(found => found.1)
    there = meetings.get(marked[0].point) else panic("a rim is at its own point")
    expect marked.size > 1 and Set.of(marked) == Set.of(there)
    expect row[3..].join(" ").split_text(" = ").map(name => copy name).sorted()
      == marked.map(rim => rim.name).sorted()
  }

  lengths = rows.map(row => row[1].to_int() else panic("a length is a number"))
  expect lengths.sum() == meetings.count((_, there) => there.size > 1)

  @section("Matching edges") + @section("Flat pattern").filter(line => line.contains("/"))
}

// What a square of a view shows. A card's name and arrow are as they're seen.
type Seen = card(tag: Text, name: Text, sign: Text) | hole | air

fn Trial.card_seen(self, stack: [Square], out: Vector, right: Vector, down: Vector) -> Seen {
  printed = stack.filter(square => square.tile.out == out)
  id = @showing(if printed.is_empty() { stack } else { printed }) else panic("there's card")
  tile =
    printed.first_where(square => square.id == id)?.tile else return :card("{id + 1}", "plain", "")
  card = @sketch.cards[id]
  way = card.arrow else return :card("{id + 1}", card.name, "")
  pointing = tile.toward(directions[way])
  seen = directions.find((dot(pointing, right), dot(pointing, down)))
    else panic("it's in the view's plane")
  :card("{id + 1}", card.name, signs[seen])
}

// Walks in from each square of each view, a square at a time, and returns the captions.
fn Trial.compare_views(self, opened: Set<Vector>) -> List<Text> {
  page = @section("Sides")
  stacks = @solid_squares().group_by(square => square.tile.middle)
  gaping = @sketch.panes().flat_map(pane => @gaping(pane))
  var captions = List<Text>()
  for (name, out, right, down) in outlooks {
    surface = Set.of(@side_squares(out, right, down).values())
    length = @length(out)
    view = @view_squares(out, right, down).map((cell, start) => {
      for depth in 0..=length {
        middle = plus(start, times(out, -2 * depth))
        if stacks.get(middle) is some(stack) { return (cell, @card_seen(stack, out, right, down)) }
        if gaping.has(middle) { return (cell, Seen.hole) }
        if surface.has(middle) {
          return (cell, if opened.has(middle) or @open_side == name { Seen.air } else { Seen.hole })
        }
      }

      (cell, Seen.air)
    })

    if view.is_empty() { continue }

    top = page.find_where(line => line.contains(name)) else panic("the side has no view")
    left = page[top].find_bytes(name) else panic("it was just found")
    captions.append(compare_picture(page[top + 1..], left, Map.of_pairs(view)))
  }

  captions
}

// There's a line just where two squares differ, a square is shaded just when it's a hole, and each
// other patch has its own caption, which is only cut short where the patch is narrow.
fn compare_picture(rows: [Text], left: Int, view: Map<Cell, Seen>) -> List<Text> {
  var lines = Set<Edge>(), captions = List<Text>()
  for cell, seen in view {
    expect (rows[1 + 2 * cell.1][left + 2 + 4 * cell.0] == '#') == (seen == :hole)
    for direction in directions {
      edge = edge_of(cell, direction)
      is_line = view.get(beside(cell, direction)) != seen
      expect (rows[1 + edge.1][left + 2 + 2 * edge.0] is '-' | '|') == is_line
      if is_line { lines.add(edge) }
    }
  }

  for patch in groups(view.keys(), edge => lines.has(edge)) {
    places =
      Set.of(patch.flat_map(((x, y)) => List.filled_by(8, at => (2 * y + at / 4, 4 * x + at % 4))))
    written = places.keys()
      .map(((row, column)) => rows[row][left + column])
      .filter(c => c is not ' ' | '+' | '-' | '|')
      .sorted()
    forms: List<Text> = match view.get(patch[0]) else panic("it's in the view") {
      :card(tag, name, sign) => [tag + name + sign, if tag.size > 2 { tag } else { tag + sign }]
      :air => ["open", "o"]
      :hole => continue
    }

    is_wide = patch.any(((x, y)) => [1, 2, 3].all(more => patch.has((x + more, y))))
    caption =
      forms.first_where(form => form.bytes.sorted() == written) else panic("a wrong caption")
    expect caption == forms[0] or not is_wide
    captions.push(caption)
  }

  captions
}

// Compares the report with the model, and returns lines that say what the carton had in it.
fn Trial.compare(self) -> List<Text> {
  if @tiles is none {
    expect @report.starts_with("This carton won't fold.\n\nProblems\n  Tear: ")
    return ["Tear"]
  }

  footprint = "{@length((1, 0, 0))} wide x {@length((0, 1, 0))} deep"
  expect @report.lines()[1] == "Finished size: {footprint} x {@length((0, 0, 1))} high"

  height = (@body_reach((0, 0, 1)) + @reach((0, 0, -1))) / 2
  is_lowered = height < @length((0, 0, 1))
  body: List<Text> = if is_lowered { ["Body: {footprint} x {height} high"] } else { [] }
  tiers = @treads().map(tread => {
    level = (tread[0].tile.middle.2 + @reach((0, 0, -1))) / 2
    "Step: panel {@title(tread[0].id)}, {level} high"
  })

  expect @report.starts_with(
    (@report.lines()[..2].map(line => copy line) + body + tiers + ["Base: "]).join("\n")
  )
  expect @section("Overlaps") == @overlaps()
  seams = @compare_letters()

  flat: List<Text> = if @length((0, 0, 1)) == 0 {
    ["Flat: no wall stands up from the base."]
  } else {
    []
  }

  before = flat + @loose_panels() + @collisions()
  after = @uncovered_windows() + @misplaced_tabs() + @tilted_labels()
  opened = @opened()
  areas = @uncovered_areas(opened)
  expect @section("Problems") == before + areas + after
  captions = @compare_views(opened)

  excused: List<Text> = if areas == @uncovered_areas(Set()) { [] } else { ["Excused"] }
  before + areas + after + @overlaps() + seams + excused + body + tiers + captions
}

// Returns lines that say what the carton had in it.
fn compare_trial(seed: u64, style: Style) -> List<Text> {
  trial = Trial.of(seed, style) else return []
  trial.compare()
}

// Compares the cartons of the first seeds, which take the styles in turn. So that a change to the
// sketches can't quietly stop testing something, each of `kinds` has to turn up often.
fn compare_fixed_trials(count: Int, styles: [Style], kinds: [Str]) {
  var lines = List<Text>()
  for seed in 0..count {
    lines.append(compare_trial(u64(seed), styles[seed % styles.size]))
  }

  expect kinds.filter(kind => lines.count(line => line.contains(kind)) < 20).is_empty()
}

test "a random carton's report agrees with the model" (seed: u64) {
  _ = compare_trial(seed, :plain)
}

test "so do 1,000 fixed ones, which have plenty of each kind of fault" {
  set_time_limit(120s)
  kinds = [
    "Tear", "Flat", "Loose", "Collision", "doesn't land", "no panel behind", "Upside-down",
    "Sideways", "ends up on the top", ": 2 squares", "Open side", "Uncovered", "squares within",
    "Excused", "fold of", "slit in", "AA ", "2 long", "/",
  ]
  compare_fixed_trials(1000, [:plain], kinds)
}

test "a random display's report agrees with the model" (seed: u64) {
  _ = compare_trial(seed, :display)
}

test "so do 600 fixed displays, which have plenty of windows and headers" {
  set_time_limit(120s)
  kinds = ["1 x 1 cut out", "2 x 1 cut out", "1 x 2 cut out", "Header at", "Body", "Excused"]
  compare_fixed_trials(600, [:display], kinds)
}

test "a random tiered carton's report agrees with the model" (seed: u64, is_display: Bool) {
  _ = compare_trial(seed, if is_display { :tiered_display } else { :tiered })
}

test "so do 800 fixed tiered ones" {
  set_time_limit(120s)
  kinds = [
    "Tear", "Collision", "Upside-down", "Open side", "cut out", "Body", "Excused", "plain",
    "Step: ", "front, set in", "right, set in", "back, set in", "left, set in", "top, set in",
  ]
  compare_fixed_trials(800, [:tiered_display, :tiered], kinds)
}

// All that the report says but the verdict, the body, its steps, what's uncovered and the views.
fn Trial.folding(self) -> List<Text> {
  heading = @report.lines()[1..]
    .filter(line => ["Finished", "Base", "Front"].any(word => line.starts_with(word)))
  problems = @section("Problems")
    .filter(line => not line.starts_with("Uncovered") and not line.starts_with("Open side"))
  sections =
    ["Panels", "Cut out", "Overlaps", "Matching", "Flat pattern"].flat_map(name => @section(name))
  heading.map(line => copy line) + problems + sections
}

// Gives the cards that have a keyword as their name a plain name of the same length.
fn Trial.expect_same_folding(self, keyword: Str, name: Str) {
  var sketch = copy @sketch
  for id, card in @sketch.cards {
    if card.name == keyword { sketch.rename(id, name) }
  }

  renamed = Trial { ..self, sketch, report: report_on(sketch, @open_side, @choice) }
  expect @folding() == renamed.folding()
    .map(line => line.replace(name, keyword).replace(name.lower_ascii(), keyword.lower_ascii()))
}

test "naming panels header changes nothing about the size, the folds, the tabs or the labels" (
  seed: u64,
) {
  if Trial.of(seed, :display) is some(trial) { trial.expect_same_folding("Header", "Poster") }
}

test "nor does naming them step" (seed: u64, is_display: Bool) {
  style: Style = if is_display { :tiered_display } else { :tiered }
  if Trial.of(seed, style) is some(trial) { trial.expect_same_folding("Step", "Tier") }
}

type Owner = Int where 0 <= it < 6

// Squares with the same owner are joined. Each pair of owners has one kind of line between them.
test "a jumble of panels gets a whole report" (
  owners: [[Owner; 4]; 3],
  folds: [[Bool; 6]; 6],
  words: [[Owner; 4]; 3],
) {
  names = ["   ", "   ", "   ", "tab", " ^ ", "a <"]
  var text = "+---+---+---+---+---+\n"
  for y, row in owners {
    var middle = "| a :", below = if y == 2 { "+---+" } else { "+    " }
    for x, owner in row {
      middle += names[words[y][x]] + stroke(folds, owner, row.get(x + 1), [" ", ":", "|"])
      below += stroke(folds, owner, owners.get(y + 1).map(next => next[x]), ["   ", "...", "---"])
        + " "
    }

    text += "{middle}\n{below}\n"
  }

  answer = examine(text, Choice { base: "1" })
  expect answer.is_sound == not answer.text.contains("\nProblems\n")
  expect answer.text.contains("\nFlat pattern")
}

// Chooses among no line, a fold and a cut.
fn stroke(folds: [[Bool; 6]; 6], owner: Owner, neighbor: Owner?, strokes: [Text; 3]) -> Text {
  other = neighbor else return strokes[2]
  if other == owner {
    strokes[0]
  } else if folds[min(owner, other)][max(owner, other)] {
    strokes[1]
  } else {
    strokes[2]
  }
}
