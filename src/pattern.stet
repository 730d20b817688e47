// Finds the panels in a drawing.
import unicode
import ./drawing { BadDrawing, Drawing, Line, Mistake, Writing }
import ./flat { Heading, Rectangle, Spot, connected }

// A panel's index in its pattern. Users see it counted from 1.
pub type PanelId = Size

// One square's length of the line around a panel, or of a slit in it.
pub data Border {
  edge: Spot,
  heading: Heading,  // The way out of the panel.
  line: Line,
  neighbor: PanelId?,  // None where there's no card beyond the line.
}

pub data Panel {
  name: Text,  // The words in it, which may be none.
  is_tab: Bool,
  arrows: List<Heading>,
  squares: List<Spot>,  // The first is the first in reading order.
  borders: List<Border>,
}

// A part of the drawing that says just "open". There's no card there, and that's intended.
pub data Opening { squares: List<Spot>, borders: List<Border> }

pub data Pattern {
  drawing: Drawing,
  panels: List<Panel>,  // In reading order.
  openings: List<Opening>,
  // The squares of each blank piece that's cut all round, and drops out.
  cutouts: List<List<Spot>>,
}

// What a set of lines encloses, before we know whether it's card.
data Region { squares: List<Spot>, writings: List<Writing> = [], has_fold: Bool = false }

// The region that surrounds the pattern.
const outside = 0

pub fn Pattern.of(take drawing: Drawing) -> Pattern {
  var cutouts = List<List<Spot>>(), gaps = List<Region>(), pieces = List<Region>()
  for region in take enclosed_regions(drawing) {
    if region.words().map(word => word.lower_ascii()) == ["open"] and region.arrows().is_empty() {
      gaps.push(region)
    } else if region.has_fold or not region.writings.is_empty() {
      pieces.push(region)
    } else {
      cutouts.push(region.squares)
    }
  }

  if pieces.is_empty() {
    fail BadDrawing { mistake: :no_panels, position: drawing.origin }
  }

  panel_at = index_by_square(pieces)
  panels = pieces.map(piece => Panel {
    name: piece.words().join(" "),
    is_tab: piece.says("tab") or piece.says("glue"),
    arrows: piece.arrows(),
    squares: piece.squares,
    borders: piece.borders(drawing, panel_at),
  })

  openings =
    gaps.map(gap => Opening { squares: gap.squares, borders: gap.borders(drawing, panel_at) })
  Pattern { drawing, panels, openings, cutouts }
}

fn enclosed_regions(drawing: Drawing) -> List<Region> {
  // With a margin, everything outside the pattern is one region, and it's the first.
  Rectangle { low, high } = Rectangle.around(drawing.lines.keys())
  sheet = Rectangle { low: low.next(:up).next(:left), high: high.next(:down).next(:right) }
  groups = connected(sheet.squares(), edge => drawing.lines.has(edge))
  var regions = groups.map(squares => Region { squares })
  region_at = index_by_square(regions)
  check_lines(drawing, region_at)

  for edge, line in drawing.lines {
    if line is :cut { continue }
    for square in edge.squares_beside() { regions[region_of(region_at, square)].has_fold = true }
  }

  for writing in drawing.writings {
    index = region_of(region_at, writing.square)
    if index == outside {
      fail BadDrawing { mistake: :stray_writing, position: writing.position }
    }

    regions[index].writings.push(writing)
  }

  regions.split_off(outside + 1)
}

fn index_by_square(regions: [Region]) -> Map<Spot, Size> {
  var indexes = Map<Spot, Size>()
  for index, region in regions {
    for square in region.squares { indexes[square] = index }
  }

  indexes
}

fn region_of(region_at: Map<Spot, Size>, square: Spot) -> Size {
  region_at.get(square) else outside  // What's off the sheet is outside too.
}

fn line_mistake(line: Line, one_side: Size, other_side: Size) -> Mistake? {
  if one_side == outside and other_side == outside { return :outline_gap }
  if line is :cut { return none }
  if one_side == outside or other_side == outside { return :fold_on_outline }
  if one_side == other_side { :fold_stops_short } else { none }
}

// One gap makes many lines wrong, so this prefers to point at one that ends in mid-air.
fn check_lines(drawing: Drawing, region_at: Map<Spot, Size>) {
  var first: BadDrawing? = none
  for edge, line in drawing.lines {
    [one, other] = edge.squares_beside()
    mistake =
      line_mistake(line, region_of(region_at, one), region_of(region_at, other)) else continue
    for end in edge.ends() {
      if Heading.all.count(heading => drawing.lines.has(end.step(heading))) == 1 {
        fail BadDrawing { mistake, position: drawing.position_of(end) }
      }
    }

    if first is none {
      first = BadDrawing { mistake, position: drawing.position_of(edge) }
    }
  }

  if first is some(bad) { fail bad }
}

fn Region.words(self) -> List<Text> {
  @writings.filter_map(writing => if writing.mark is :word(word) { copy word } else { none })
}

// Whether the keyword is one of its words, where "Glue-flap" and "tab2" count and "table" doesn't.
fn Region.says(self, keyword: Str) -> Bool {
  @words().any(
    word => unicode
      .split_where(word, c => not unicode.is_letter(c))
      .any(part => unicode.equals_no_case(part, keyword))
  )
}

fn Region.arrows(self) -> List<Heading> {
  Heading.all.filter(heading => @writings.any(writing => writing.mark == :arrow(heading)))
}

fn Region.borders(self, drawing: Drawing, panel_at: Map<Spot, PanelId>) -> List<Border> {
  var borders = List<Border>()
  for square in @squares {
    for heading in Heading.all {
      edge = square.step(heading)
      line = drawing.lines.get(edge) else continue
      borders.push(Border { edge, heading, line, neighbor: panel_at.get(square.next(heading)) })
    }
  }

  borders
}

// How the report refers to a panel, such as "3 front".
pub fn Pattern.title(self, id: PanelId) -> Text {
  name = @panels[id].name
  if name.is_empty() { "{id + 1}" } else { "{id + 1} {name}" }
}

pub fn Pattern.ids(self) -> List<PanelId> { List.filled_by(@panels.size, id => id) }
