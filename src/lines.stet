// Finds the cuts and the folds in the rows of a pattern.
import ./flat { Heading, Spot }
import ./grid { columns_per_square, spot_at }
import ./mistakes { BadDrawing, Position }
import ./space { Bend }
import ./wording { Glyph, Row }

pub type Line = cut | fold(Bend)

// The line that a row of the file shows at a spot. The spot's middle is `at` characters along it.
spec fn line_in_row(row: [Glyph], at: Int, spot: Spot) -> Line? {
  if spot.x % 2 == 0 and spot.y % 2 != 0 and row.get(at) is some(:sign(sign)) {
    return upright_drawn_as(sign)
  }

  if spot.x % 2 != 0 and spot.y % 2 == 0 and 2 <= at < row.size - 1 {
    (:sign(left), :sign(middle), :sign(right)) =
      (row[at - 1], row[at], row[at + 1]) else return none
    if left == '-' and middle == '-' and right == '-' { return :cut }
    if left == '.' and (middle == '.' or middle == ' ') and right == '.' { return :fold(:away) }
    if left == ' ' and middle == '.' and right == ' ' { return :fold(:away) }
    if left == '~' and middle == '~' and right == '~' { return :fold(:toward) }
  }

  none
}

spec fn upright_drawn_as(c: Char) -> Line? {
  if c == '|' { return :cut }
  if c == ':' { return :fold(:away) }
  if c == '~' { return :fold(:toward) }
  none
}

// The line that's drawn at a spot outside wording, on a grid with a corner at `origin`.
pub spec fn line_drawn(rows: [Row], origin: Position, spot: Spot) -> Line? {
  index = origin.line - 1 + spot.y
  if 0 <= index < rows.size {
    line_in_row(rows[index], origin.column - 1 + 2 * spot.x, spot)
  } else {
    none
  }
}

// Returns the lines by edge, in reading order, and blanks them out.
pub fn take_lines(edit rows: List<Row>, origin: Position) -> Map<Spot, Line> {
  claim every spot: Spot { result.get(spot) == line_drawn(old rows, origin, spot) }

  var lines = Map<Spot, Line>()
  for index, edit row in rows {
    invariant every spot: Spot {
      lines.get(spot) == line_drawn((old rows)[..index], origin, spot)
    }

    take_lines_in_row(edit row, origin, index + 1, edit lines)
  }

  lines
}

fn take_lines_in_row(edit row: Row, origin: Position, line: Int, edit lines: Map<Spot, Line>) {
  proved require every spot, _ in lines { origin.line + spot.y != line }
  claim every spot: Spot {
    lines.get(spot)
      == if origin.line + spot.y == line {
        line_in_row(old row, origin.column - 1 + 2 * spot.x, spot)
      } else {
        (old lines).get(spot)
      }
  }

  for at in 0..row.size {
    invariant every later in at..row.size {
      row[later] == (old row)[later]
        or ((line - origin.line) % 2 == 0 and later - (later + 1 - origin.column).floor_mod(4) < at)
    }

    invariant every spot: Spot {
      lines.get(spot)
        == if origin.line + spot.y == line
            and origin.column - 1 + 2 * (spot.x - spot.x.floor_mod(2)) < at {
              line_in_row(old row, origin.column - 1 + 2 * spot.x, spot)
            } else {
              (old lines).get(spot)
            }
    }

    spot = spot_at(origin, Position { line, column: at + 1 })
    if spot.x % 2 != 0 { continue }

    if spot.y % 2 != 0 {
      :sign(stroke) = row[at] else continue
      lines[spot] = upright_line(stroke) else continue
      row[at] = :sign(' ')
    } else {
      end = min(at + columns_per_square, row.size)
      lines[spot.step(:right)] = level_line(row[at + 1..end]) else continue
      for stroke in at + 1..end { row[stroke] = :sign(' ') }
    }
  }
}

fn level_line(stroke: [Glyph]) -> Line? {
  [:sign(left), :sign(middle), :sign(right)] = stroke else return none
  match (left, middle, right) {
    ('-', '-', '-') => :cut
    ('.', '.', '.') | (' ', '.', ' ') | ('.', ' ', '.') => :fold(:away)
    ('~', '~', '~') => :fold(:toward)
    else => none
  }
}

table upright_line(stroke: Char) -> Line? {
  '|'  => :cut
  ':'  => :fold(:away)
  '~'  => :fold(:toward)
  else => none
}

// Blanks out the corners that lines run into, where any line character will do.
pub fn take_corners(edit row: Row, origin: Position, line: Int, lines: Map<Spot, Line>) {
  for at in 0..row.size {
    position = Position { line, column: at + 1 }
    spot = spot_at(origin, position)
    is_corner = spot.x % 2 == 0 and spot.y % 2 == 0
    if not is_corner or not Heading.all.any(heading => lines.has(spot.step(heading))) { continue }

    if row[at] is not :sign(' ' | '+' | '-' | '.' | '|' | ':' | '~') {
      fail BadDrawing { mistake: :off_grid, position }
    }

    row[at] = :sign(' ')
  }
}

spec fn glyph_at(rows: [Row], index: Int, at: Int) -> Glyph? {
  if 0 <= index < rows.size { rows[index].get(at) } else { none }
}

// The upright line that's drawn at a spot, in quotes or not, if straight above or below it, outside
// wording, is a + or the same sign.
pub spec fn joined_upright(rows: [Row], origin: Position, spot: Spot) -> Line? {
  if spot.x % 2 != 0 or spot.y % 2 == 0 { return none }

  (index, at) = (origin.line - 1 + spot.y, origin.column - 1 + 2 * spot.x)
  some(:sign(c) | :wording(c)) = glyph_at(rows, index, at) else return none
  (above, below) = (glyph_at(rows, index - 1, at), glyph_at(rows, index + 1, at))
  is_joined = above == :sign('+') or below == :sign('+') or above == :sign(c) or below == :sign(c)
  if is_joined { upright_drawn_as(c) } else { none }
}

// Refuses wording that hides part of an upright line, as it may if a quote was forgotten.
pub fn check_for_hidden_lines(rows: [Row], origin: Position) {
  claim succeeds == every spot: Spot {
    if joined_upright(rows, origin, spot) is some(line) { line_drawn(rows, origin, spot) == line }
  }

  for index, row in rows {
    for at, glyph in row {
      invariant every spot: Spot {
        if joined_upright(rows, origin, spot) is some(line)
            and (origin.line - 1 + spot.y < index
              or (origin.line - 1 + spot.y == index and origin.column - 1 + 2 * spot.x < at)) {
          line_drawn(rows, origin, spot) == line
        }
      }

      :wording(c) = glyph else continue
      position = Position { line: index + 1, column: at + 1 }
      spot = spot_at(origin, position)
      if spot.x % 2 != 0 or spot.y % 2 == 0 or upright_line(c) is none { continue }

      if line_runs_into(rows, index - 1, at, c) or line_runs_into(rows, index + 1, at, c) {
        fail BadDrawing { mistake: :hidden_line, position }
      }
    }
  }
}

// Whether an upright line that's drawn with this stroke would meet a + or more of itself at this
// place, which may be off the page.
fn line_runs_into(rows: [Row], index: Int, at: Int, stroke: Char) -> Bool {
  rows.get(index) is some(row) and row.get(at) is some(:sign(c)) and (c == '+' or c == stroke)
}
