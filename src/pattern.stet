// Finds the panels in a drawing.
import unicode
import ./drawing { Drawing }
import ./flat {
  Heading, Rectangle, Spot, are_apart, connected, hangs_together, has_no_repeats, is_fenced,
}
import ./lines { Line }
import ./mistakes { BadDrawing, Mistake }
import ./space { Pose }
import ./writing { Writing }

// A panel's index in its pattern. Users see it counted from 1.
pub type PanelId = Size

// One square's length of the line around a panel, or of a slit in it.
pub data Border {
  edge: Spot,
  heading: Heading,  // The way out of the panel.
  line: Line,
  neighbor: PanelId?,  // None where there's no card beyond the line.
}

pub data Panel {
  name: Text,            // The words in it, which may be none.
  wordings: List<Text>,  // In reading order.
  is_tab: Bool,
  says_header: Bool,
  says_step: Bool,
  arrows: List<Heading>,
  squares: List<Spot>,  // The first is the first in reading order.
  borders: List<Border>,
}

pub fn Panel.is_header(self, pose: Pose) -> Bool { @says_header and pose.is_wall() }

// A part of the drawing that says just "open" or "o". There's no card there, and that's intended.
pub data Opening { squares: List<Spot>, borders: List<Border> }

pub type Pattern {
  pub readonly drawing: Drawing,
  pub readonly panels: List<Panel>,  // In reading order.
  pub readonly openings: List<Opening>,
  // The squares of each blank piece that's cut all round, and drops out.
  pub readonly cutouts: List<List<Spot>>,
}
  claim every panel in @panels { is_enclosed(@drawing, panel.squares) }
  claim every opening in @openings { is_enclosed(@drawing, opening.squares) }
  claim are_apart(@panels.map(panel => panel.squares))
  claim every panel in @panels { are_borders(@drawing, @panels, panel.squares, panel.borders) }
  claim every opening in @openings {
    are_borders(@drawing, @panels, opening.squares, opening.borders)
  }
  claim every panel in @panels {
    is_card(@drawing, panel.squares) and are_arrows(@drawing, panel.squares, panel.arrows)
  }
  claim every panel in @panels { panel.wordings == wordings_in(@drawing, panel.squares) }
  claim every opening in @openings { says_open(@drawing, opening.squares) }
  // Nothing that was drawn is lost.
  claim every square: Spot {
    if is_marked(@drawing, square) {
      (any panel in @panels { panel.squares.has(square) })
        or any opening in @openings { opening.squares.has(square) }
    }
  }

spec fn is_beside_fold(drawing: Drawing, square: Spot) -> Bool {
  any edge, line in drawing.lines { line is :fold(_) and edge.is_edge_of(square) }
}

// Whether the square has a fold beside it or writing in it, so that it can't be waste.
pub spec fn is_marked(drawing: Drawing, square: Spot) -> Bool {
  square.is_square()
    and (is_beside_fold(drawing, square)
      or any writing in drawing.writings { writing.square == square })
}

spec fn writings_in(writings: [Writing], squares: [Spot]) -> [Writing] {
  writings.filter(writing => squares.has(writing.square))
}

// Whether "open" is written in these squares, or "o" if they're cut all round, and nothing else.
pub spec fn says_open(drawing: Drawing, squares: [Spot]) -> Bool {
  writings_in(drawing.writings, squares) is [Writing { mark: :word(word), .. }]
    and (word.lower_ascii() == "open"
      or (word.lower_ascii() == "o"
        and not any square in squares { is_beside_fold(drawing, square) }))
}

pub spec fn is_card(drawing: Drawing, squares: [Spot]) -> Bool {
  (any square in squares { is_marked(drawing, square) }) and not says_open(drawing, squares)
}

// Whether these are just the arrows that were drawn in the squares.
pub spec fn are_arrows(drawing: Drawing, squares: [Spot], arrows: [Heading]) -> Bool {
  every arrow: Heading {
    arrows.has(arrow) == any writing in drawing.writings {
      squares.has(writing.square) and writing.mark == :arrow(arrow)
    }
  }
}

// The wording that was read in the squares, in the order that it was read.
pub spec fn wordings_in(drawing: Drawing, squares: [Spot]) -> [Text] {
  writings_in(drawing.writings, squares)
    .filter_map(writing => if writing.mark is :wording(text) { copy text } else { none })
}

// Whether the region has just what was drawn in it and around it.
spec fn Region.is_as_drawn(self, drawing: Drawing) -> Bool {
  is_enclosed(drawing, @squares)
    and @writings == writings_in(drawing.writings, @squares)
    and @has_fold == any square in @squares { is_beside_fold(drawing, square) }
}

// Whether there's a border just where a line was drawn beside one of the squares. Each is the kind
// of line that was drawn, and names the panel that has the square beyond it.
pub spec fn are_borders(
  drawing: Drawing,
  panels: [Panel],
  squares: [Spot],
  borders: [Border],
) -> Bool {
  (every border in borders {
    drawing.lines.get(border.edge) == border.line
      and (any square in squares { square.steps_to(border.heading, border.edge) })
      and every id: PanelId {
        (border.neighbor == id)
          == (panels.get(id) is some(panel)
            and any beyond in panel.squares { border.edge.steps_to(border.heading, beyond) })
      }
  }) and has_every_border(drawing, squares, borders)
}

spec fn has_every_border(drawing: Drawing, squares: [Spot], borders: [Border]) -> Bool {
  every square in squares {
    every heading: Heading, edge: Spot {
      if square.steps_to(heading, edge) and drawing.lines.has(edge) {
        any border in borders { border.edge == edge and border.heading == heading }
      }
    }
  }
}

// What a set of lines encloses, before we know whether it's card.
data Region { squares: List<Spot>, writings: List<Writing> = [], has_fold: Bool = false }

// The region that surrounds the pattern.
const outside = 0

pub fn Pattern.of(take drawing: Drawing) -> Pattern {
  claim if succeeds { result.drawing == old drawing }

  var cutouts = List<List<Spot>>(), gaps = List<Region>(), pieces = List<Region>()
  regions = enclosed_regions(drawing)
  spec found = regions
  for done, region in take regions {
    invariant are_separate(pieces)
    invariant every piece in pieces {
      any at in 0..done { found[at] == piece }
    }

    invariant every piece in pieces {
      piece.is_as_drawn(drawing) and is_card(drawing, piece.squares)
    }

    invariant every gap in gaps { gap.is_as_drawn(drawing) and says_open(drawing, gap.squares) }
    invariant every at in 0..done {
      every square in found[at].squares {
        if is_marked(drawing, square) { pieces.has(found[at]) or gaps.has(found[at]) }
      }
    }

    if region.is_opening() {
      gaps.push(region)
    } else if region.has_fold or not region.writings.is_empty() {
      pieces.push(region)
    } else {
      cutouts.push(region.squares)
    }
  }

  if pieces.is_empty() {
    fail BadDrawing { mistake: :no_panels, position: drawing.origin }
  }

  panel_at = index_by_square(pieces)
  panels = pieces.map(piece => Panel {
    name: piece.words().join(" "),
    wordings: piece.wordings(),
    is_tab: piece.has_word(word => word is "tab" | "tabs" or word.starts_with("glue")),
    says_header: piece.has_word(word => word == "header"),
    says_step: piece.has_word(word => word == "step"),
    arrows: piece.arrows(),
    squares: piece.squares,
    borders: piece.borders(drawing, panel_at),
  })

  openings =
    gaps.map(gap => Opening { squares: gap.squares, borders: gap.borders(drawing, panel_at) })
  Pattern { drawing, panels, openings, cutouts }
}

// Whether these are just the squares of one area with lines all round it, each of them once.
pub spec fn is_enclosed(drawing: Drawing, squares: [Spot]) -> Bool {
  hangs_together(squares, edge => drawing.lines.has(edge))
    and has_no_repeats(squares)
    and every square in squares {
      square.is_square() and every edge: Spot, other: Spot {
        if edge.is_between(square, other) and not drawing.lines.has(edge) { squares.has(other) }
      }
    }
}

spec fn are_separate(regions: [Region]) -> Bool {
  every one in 0..regions.size {
    every other in 0..regions.size {
      every square in regions[one].squares {
        one == other or not regions[other].squares.has(square)
      }
    }
  }
}

fn enclosed_regions(drawing: Drawing) -> List<Region> {
  claim if succeeds {
    are_separate(result) and every region in result { region.is_as_drawn(drawing) }
  }

  claim if succeeds {
    every square: Spot {
      if is_marked(drawing, square) {
        any region in result { region.squares.has(square) }
      }
    }
  }

  // With a margin, everything outside the pattern is one region, and it's the first.
  Rectangle { low, high } = Rectangle.around(drawing.lines.keys())
  sheet = Rectangle { low: low.next(:up).next(:left), high: high.next(:down).next(:right) }
  groups = connected(sheet.squares(), edge => drawing.lines.has(edge))
  prove every square: Spot {
    if is_margin(sheet, square) { groups[outside].has(square) }
  } by {
    margin_is_outside(sheet, sheet.squares(), drawing, groups[outside], square)
  }

  prove every at in 1..groups.size { is_enclosed(drawing, groups[at]) }

  var regions = groups.map(squares => Region { squares })
  region_at = index_by_square(regions)
  check_lines(drawing, region_at)
  mark_folds(edit regions, region_at, drawing)
  sort_writings(edit regions, region_at, drawing)
  prove every at in 1..regions.size { regions[at].is_as_drawn(drawing) }
  inside = regions.split_off(outside + 1)
  prove every square: Spot {
    if is_marked(drawing, square) {
      region_at.get(square) is some(at) and at > 0 and inside[at - 1].squares.has(square)
    }
  }

  inside
}

spec fn is_index(region_at: Map<Spot, Size>, regions: [Region]) -> Bool {
  every square: Spot, index: Size {
    (region_at.get(square) == index)
      == (index < regions.size and regions[index].squares.has(square))
  }
}

fn mark_folds(edit regions: List<Region>, region_at: Map<Spot, Size>, drawing: Drawing) {
  proved require is_index(region_at, regions)
  proved require every region in regions {
    not region.has_fold and every square in region.squares { square.is_square() }
  }

  claim regions.size == (old regions).size
  claim every at in 0..regions.size {
    regions[at].squares == (old regions)[at].squares
      and regions[at].writings == (old regions)[at].writings
  }

  claim every at in 1..regions.size {
    regions[at].has_fold == any square in regions[at].squares { is_beside_fold(drawing, square) }
  }

  squares = squares_beside_folds(drawing)
  for done, square in squares {
    invariant every at in 1..regions.size {
      regions[at].has_fold == any earlier in squares[..done] { region_at.get(earlier) == at }
    }

    regions[region_of(region_at, square)].has_fold = true
  }
}

fn squares_beside_folds(drawing: Drawing) -> List<Spot> {
  claim every square: Spot {
    if square.is_square() { result.has(square) == is_beside_fold(drawing, square) }
  }

  var squares = List<Spot>()
  for edge, line in drawing.lines {
    if line is :fold(_) { squares.extend(edge.squares_beside()) }
  }

  squares
}

// Gives each region the writing that's in it.
fn sort_writings(edit regions: List<Region>, region_at: Map<Spot, Size>, drawing: Drawing) {
  proved require is_index(region_at, regions)
  proved require every region in regions { region.writings.is_empty() }
  claim regions.size == (old regions).size
  claim every at in 0..regions.size {
    regions[at].squares == (old regions)[at].squares
      and regions[at].has_fold == (old regions)[at].has_fold
  }

  claim if succeeds {
    every region in regions {
      region.writings == writings_in(drawing.writings, region.squares)
    }
  }

  claim if succeeds {
    every writing in drawing.writings { region_of(region_at, writing.square) != outside }
  }

  for done, writing in drawing.writings {
    invariant every at in 0..regions.size {
      regions[at].writings == writings_in(drawing.writings[..done], (old regions)[at].squares)
    }

    index = region_of(region_at, writing.square)
    if index == outside {
      fail BadDrawing { mistake: :stray_writing, position: writing.position }
    }

    regions[index].writings.push(writing)
  }
}

spec fn is_margin(sheet: Rectangle, square: Spot) -> Bool {
  sheet.has_square(square)
    and (square.x == sheet.low.x + 1
      or square.x == sheet.high.x - 1
      or square.y == sheet.low.y + 1
      or square.y == sheet.high.y - 1)
}

// No line reaches the margin, so each square of it leads left or up to the first.
proof fn margin_is_outside(
  sheet: Rectangle,
  squares: [Spot],
  drawing: Drawing,
  group: [Spot],
  square: Spot,
) {
  require sheet.low.is_corner(), sheet.high.is_corner(), is_margin(sheet, square)
  require every spot: Spot { squares.has(spot) == sheet.has_square(spot) }
  require every edge, _ in drawing.lines {
    sheet.low.x + 1 < edge.x < sheet.high.x - 1 and sheet.low.y + 1 < edge.y < sheet.high.y - 1
  }

  require is_fenced(group, squares, edge => drawing.lines.has(edge))
  require any first in group { first.x == sheet.low.x + 1 and first.y == sheet.low.y + 1 }
  claim group.has(square)
  decreases square.x - sheet.low.x + square.y - sheet.low.y

  if square.x > sheet.low.x + 1 and (square.y == sheet.low.y + 1 or square.y == sheet.high.y - 1) {
    before = Spot { x: square.x - 2, y: square.y }
    margin_is_outside(sheet, squares, drawing, group, before)
    prove Spot { x: square.x - 1, y: square.y }.is_between(before, square)
  } else if square.y > sheet.low.y + 1 {
    before = Spot { x: square.x, y: square.y - 2 }
    margin_is_outside(sheet, squares, drawing, group, before)
    prove Spot { x: square.x, y: square.y - 1 }.is_between(before, square)
  }
}

fn index_by_square(regions: [Region]) -> Map<Spot, Size> {
  proved require are_separate(regions)
  claim is_index(result, regions)

  var indexes = Map<Spot, Size>()
  for index, region in regions {
    for done, square in region.squares {
      invariant every spot: Spot, at: Size {
        (indexes.get(spot) == at)
          == ((at < index and regions[at].squares.has(spot))
            or (at == index and region.squares[..done].has(spot)))
      }

      indexes[square] = index
    }
  }

  indexes
}

fn region_of(region_at: Map<Spot, Size>, square: Spot) -> Size {
  region_at.get(square) else outside  // What's off the sheet is outside too.
}

fn line_mistake(line: Line, one_side: Size, other_side: Size) -> Mistake? {
  if one_side == outside and other_side == outside { return :outline_gap }
  if line is :cut { return none }
  if one_side == outside or other_side == outside { return :fold_on_outline }
  if one_side == other_side { :fold_stops_short } else { none }
}

// One gap makes many lines wrong, so this prefers to point at one that ends in mid-air.
fn check_lines(drawing: Drawing, region_at: Map<Spot, Size>) {
  claim if succeeds {
    every square: Spot {
      if square.is_square() and is_beside_fold(drawing, square) {
        region_of(region_at, square) != outside
      }
    }
  }

  var first: BadDrawing? = none
  for edge, line in drawing.lines {
    [one, other] = edge.squares_beside()
    mistake =
      line_mistake(line, region_of(region_at, one), region_of(region_at, other)) else continue
    for end in edge.ends() {
      if Heading.all.count(heading => drawing.lines.has(end.step(heading))) == 1 {
        fail BadDrawing { mistake, position: drawing.position_of(end) }
      }
    }

    if first is none {
      first = BadDrawing { mistake, position: drawing.position_of(edge) }
    }
  }

  if first is some(bad) { fail bad }
}

// There's no room for "open" in a window that's one square wide, so "o" will do if it has no fold.
fn Region.is_opening(self) -> Bool {
  @writings is [Writing { mark: :word(word), .. }]
    and (word.lower_ascii() == "open" or (word.lower_ascii() == "o" and not @has_fold))
}

fn Region.words(self) -> List<Text> {
  @writings.filter_map(writing => if writing.mark is :word(word) { copy word } else { none })
}

fn Region.wordings(self) -> List<Text> {
  @writings.filter_map(writing => if writing.mark is :wording(text) { copy text } else { none })
}

// Tries each run of letters in its name without capitals, so "Glue-flap2" has "glue" and "flap".
fn Region.has_word(self, is_keyword: fn(Str) -> Bool) -> Bool {
  @words().any(
    word => unicode
      .split_where(word, c => not unicode.is_letter(c))
      .any(part => is_keyword(unicode.fold_simple(part)))
  )
}

fn Region.arrows(self) -> List<Heading> {
  claim every arrow: Heading {
    result.has(arrow) == any writing in @writings { writing.mark == :arrow(arrow) }
  }

  Heading.all.filter(heading => @writings.any(writing => writing.mark == :arrow(heading)))
}

fn Region.borders(self, drawing: Drawing, panel_at: Map<Spot, PanelId>) -> List<Border> {
  claim has_every_border(drawing, @squares, result)
  claim every border in result {
    drawing.lines.get(border.edge) == border.line
      and (any square in @squares { square.steps_to(border.heading, border.edge) })
      and any beyond: Spot {
        border.edge.steps_to(border.heading, beyond) and border.neighbor == panel_at.get(beyond)
      }
  }

  var borders = List<Border>()
  for square in @squares {
    for heading in Heading.all {
      edge = square.step(heading)
      line = drawing.lines.get(edge) else continue
      borders.push(Border { edge, heading, line, neighbor: panel_at.get(square.next(heading)) })
    }
  }

  borders
}

// How the report refers to a panel, such as "3 front".
pub fn Pattern.title(self, id: PanelId) -> Text {
  name = @panels[id].name
  if name.is_empty() { "{id + 1}" } else { "{id + 1} {name}" }
}

pub fn Pattern.ids(self) -> List<PanelId> { List.filled_by(@panels.size, id => id) }
