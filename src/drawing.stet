// Reads the text of a drawing into lines, words, wording and arrows on a grid of squares.
import unicode
import ./flat { Heading, Spot }
import ./grid { columns_per_square, first_corner, rows_per_square, spot_at }
import ./mistakes { BadDrawing, Position }
import ./page { are_marked_open, lines_of, read_page }
import ./space { Bend, Side }
import ./wording { Glyph, Row, quote }

pub type Line = cut | fold(Bend)

// Wording is what's printed on a label, just as it was written, with its quotes.
pub type Mark = word(Text) | arrow(Heading) | wording(Text)

pub data Writing { mark: Mark, square: Spot, position: Position }

pub data Drawing {
  origin: Position,        // Where the spot (0, 0) is in the file.
  lines: Map<Spot, Line>,  // By edge, in reading order.
  writings: List<Writing>,
  open_sides: List<Side>,  // Those that an `open:` line marks as intended openings.
}

pub fn Drawing.position_of(self, spot: Spot) -> Position {
  Position {
    line: @origin.line + spot.y * rows_per_square / 2,
    column: @origin.column + spot.x * columns_per_square / 2,
  }
}

// The line that a row of the file shows at a spot. The spot's middle is `at` characters along it.
spec fn line_in_row(row: [Glyph], at: Int, spot: Spot) -> Line? {
  if spot.x % 2 == 0 and spot.y % 2 != 0 and row.get(at) is some(:sign(sign)) {
    return upright_drawn_as(sign)
  }

  if spot.x % 2 != 0 and spot.y % 2 == 0 and 2 <= at < row.size - 1 {
    (:sign(left), :sign(middle), :sign(right)) =
      (row[at - 1], row[at], row[at + 1]) else return none
    if left == '-' and middle == '-' and right == '-' { return :cut }
    if left == '.' and (middle == '.' or middle == ' ') and right == '.' { return :fold(:away) }
    if left == ' ' and middle == '.' and right == ' ' { return :fold(:away) }
    if left == '~' and middle == '~' and right == '~' { return :fold(:toward) }
  }

  none
}

spec fn upright_drawn_as(c: Char) -> Line? {
  if c == '|' { return :cut }
  if c == ':' { return :fold(:away) }
  if c == '~' { return :fold(:toward) }
  none
}

// The line that's drawn at a spot outside wording, on a grid with a corner at `origin`.
spec fn line_drawn(rows: [Row], origin: Position, spot: Spot) -> Line? {
  index = origin.line - 1 + spot.y
  if 0 <= index < rows.size {
    line_in_row(rows[index], origin.column - 1 + 2 * spot.x, spot)
  } else {
    none
  }
}

spec fn glyph_at(rows: [Row], index: Int, at: Int) -> Glyph? {
  if 0 <= index < rows.size { rows[index].get(at) } else { none }
}

// The upright line that's drawn at a spot, in quotes or not, if straight above or below it, outside
// wording, is a + or the same sign.
spec fn joined_upright(rows: [Row], origin: Position, spot: Spot) -> Line? {
  if spot.x % 2 != 0 or spot.y % 2 == 0 { return none }

  (index, at) = (origin.line - 1 + spot.y, origin.column - 1 + 2 * spot.x)
  some(:sign(c) | :wording(c)) = glyph_at(rows, index, at) else return none
  (above, below) = (glyph_at(rows, index - 1, at), glyph_at(rows, index + 1, at))
  is_joined = above == :sign('+') or below == :sign('+') or above == :sign(c) or below == :sign(c)
  if is_joined { upright_drawn_as(c) } else { none }
}

pub fn parse(text: Str) -> Drawing {
  // There's a fold just where dots were drawn, a reverse fold just where ~ was, and a cut just
  // where a solid line was, other than in wording.
  claim if succeeds {
    every spot: Spot {
      result.lines.get(spot) == line_drawn(read_page(text).rows, result.origin, spot)
    }
  }

  // Quotes never hide an upright line that runs into a +, or that carries on outside wording.
  claim if succeeds {
    every spot: Spot {
      if joined_upright(read_page(text).rows, result.origin, spot) is some(line) {
        result.lines.get(spot) == line
      }
    }
  }

  claim if succeeds { are_marked_open(lines_of(text), result.open_sides) }

  page = read_page(text)
  var rows = take page.rows
  spec drawn = rows
  var drawing = Drawing {
    origin: first_corner(rows),
    lines: Map(),
    writings: [],
    open_sides: page.open_sides,
  }

  check_for_hidden_lines(rows, drawing.origin)

  spec origin = drawing.origin
  for index, edit row in rows {
    invariant every spot: Spot {
      drawing.lines.get(spot) == line_drawn(drawn[..index], origin, spot)
    }

    drawing.take_lines(edit row, index + 1)
  }

  for index, edit row in rows {
    drawing.take_corners(edit row, index + 1)
    drawing.read_writings(row, index + 1)
  }

  drawing
}

fn level_line(stroke: [Glyph]) -> Line? {
  [:sign(left), :sign(middle), :sign(right)] = stroke else return none
  match (left, middle, right) {
    ('-', '-', '-') => :cut
    ('.', '.', '.') | (' ', '.', ' ') | ('.', ' ', '.') => :fold(:away)
    ('~', '~', '~') => :fold(:toward)
    else => none
  }
}

table upright_line(stroke: Char) -> Line? {
  '|'  => :cut
  ':'  => :fold(:away)
  '~'  => :fold(:toward)
  else => none
}

// Refuses wording that hides part of an upright line, as it may if a quote was forgotten.
fn check_for_hidden_lines(rows: [Row], origin: Position) {
  claim succeeds == every spot: Spot {
    if joined_upright(rows, origin, spot) is some(line) { line_drawn(rows, origin, spot) == line }
  }

  for index, row in rows {
    for at, glyph in row {
      invariant every spot: Spot {
        if joined_upright(rows, origin, spot) is some(line)
            and (origin.line - 1 + spot.y < index
              or (origin.line - 1 + spot.y == index and origin.column - 1 + 2 * spot.x < at)) {
          line_drawn(rows, origin, spot) == line
        }
      }

      :wording(c) = glyph else continue
      position = Position { line: index + 1, column: at + 1 }
      spot = spot_at(origin, position)
      if spot.x % 2 != 0 or spot.y % 2 == 0 or upright_line(c) is none { continue }

      if line_runs_into(rows, index - 1, at, c) or line_runs_into(rows, index + 1, at, c) {
        fail BadDrawing { mistake: :hidden_line, position }
      }
    }
  }
}

// Whether an upright line that's drawn with this stroke would meet a + or more of itself at this
// place, which may be off the page.
fn line_runs_into(rows: [Row], index: Int, at: Int, stroke: Char) -> Bool {
  rows.get(index) is some(row) and row.get(at) is some(:sign(c)) and (c == '+' or c == stroke)
}

// Records the lines in a row, and blanks them out.
fn Drawing.take_lines(edit self, edit row: Row, line: Int) {
  proved require every spot, _ in @lines { @origin.line + spot.y != line }
  claim @origin == old @origin
  claim every spot: Spot {
    @lines.get(spot)
      == if @origin.line + spot.y == line {
        line_in_row(old row, @origin.column - 1 + 2 * spot.x, spot)
      } else {
        (old @lines).get(spot)
      }
  }

  for at in 0..row.size {
    invariant every later in at..row.size {
      row[later] == (old row)[later]
        or ((line - @origin.line) % 2 == 0
          and later - (later + 1 - @origin.column).floor_mod(4) < at)
    }

    invariant every spot: Spot {
      @lines.get(spot)
        == if @origin.line + spot.y == line
            and @origin.column - 1 + 2 * (spot.x - spot.x.floor_mod(2)) < at {
              line_in_row(old row, @origin.column - 1 + 2 * spot.x, spot)
            } else {
              (old @lines).get(spot)
            }
    }

    spot = spot_at(@origin, Position { line, column: at + 1 })
    if spot.x % 2 != 0 { continue }

    if spot.y % 2 != 0 {
      :sign(stroke) = row[at] else continue
      @lines[spot] = upright_line(stroke) else continue
      row[at] = :sign(' ')
    } else {
      end = min(at + columns_per_square, row.size)
      @lines[spot.step(:right)] = level_line(row[at + 1..end]) else continue
      for stroke in at + 1..end { row[stroke] = :sign(' ') }
    }
  }
}

// Blanks out the corners that lines run into, where any line character will do.
fn Drawing.take_corners(self, edit row: Row, line: Int) {
  for at in 0..row.size {
    position = Position { line, column: at + 1 }
    spot = spot_at(@origin, position)
    is_corner = spot.x % 2 == 0 and spot.y % 2 == 0
    if not is_corner or not Heading.all.any(heading => @lines.has(spot.step(heading))) { continue }

    if row[at] is not :sign(' ' | '+' | '-' | '.' | '|' | ':' | '~') {
      fail BadDrawing { mistake: :off_grid, position }
    }

    row[at] = :sign(' ')
  }
}

table arrow_sign(sign: Char) -> Heading? {
  '^' or '↑' => :up
  '>' or '→' => :right
  '↓'        => :down
  '<' or '←' => :left
  else       => none
}

// Reads what's left of a row once its lines are gone.
fn Drawing.read_writings(edit self, row: [Glyph], line: Int) {
  var at = 0
  while at < row.size {
    start = at
    at += 1
    if row[start] is :sign(' ') { continue }

    position = Position { line, column: start + 1 }
    mark: Mark = match row[start] {
      :wording(_) => {
        at += 1 + (row[at..].find(:wording(quote)) else panic("wording ends with a quote"))
        :wording(Text.from_chars(chars_of(row[start..at])))
      }
      :sign(c) if arrow_sign(c) is some(heading) => :arrow(heading)
      :sign(_) => {
        while at < row.size and is_in_a_word(row[at]) { at += 1 }
        @read_word(chars_of(row[start..at]), position)
      }
    }

    // Writing on the grid belongs to the square after it, since no line runs through writing.
    spot = spot_at(@origin, position)
    @writings.push(Writing { mark, square: Spot { x: spot.x | 1, y: spot.y | 1 }, position })
  }
}

fn chars_of(glyphs: [Glyph]) -> List<Char> { glyphs.map(glyph => glyph.char()) }

fn is_in_a_word(glyph: Glyph) -> Bool { glyph is :sign(c) and c != ' ' and arrow_sign(c) is none }

// A line or an arrow that passed for a name would go unchecked, so a doubtful word is refused.
fn Drawing.read_word(self, chars: [Char], position: Position) -> Mark {
  word = Text.from_chars(chars)
  if chars.all(c => c is 'v' | 'V') { return :arrow(:down) }
  if chars.all(c => c is '-' | '.')
      or ["+", "|", ":", "~", "--", ".."].any(stroke => word.contains(stroke)) {
    fail BadDrawing { mistake: :off_grid, position }
  }

  if not is_name(chars) or @is_in_a_line(chars, position) {
    fail BadDrawing { mistake: :unknown_sign, position }
  }

  :word(word)
}

fn is_name(word: [Char]) -> Bool {
  if word is [c] and is_name_sign(c) { return true }

  word.any(c => is_letter_or_number(c) and c is not 'v' | 'V')
    and not word.any(c => is_drawing_sign(c))
}

// Such as "-2-" anywhere, or "-12" where a line would run from one corner to the next.
fn Drawing.is_in_a_line(self, word: [Char], position: Position) -> Bool {
  strokes = [word[0], word[word.size - 1]].count(c => is_stroke(c))
  before = spot_at(@origin, Position { ..position, column: position.column - 1 })
  follows_corner = before.x % 2 == 0 and before.y % 2 == 0
  strokes == 2 or (strokes == 1 and follows_corner and word.size == columns_per_square - 1)
}

fn is_letter_or_number(c: Char) -> Bool {
  unicode.is_letter(c) or unicode.category(c) is :decimal_number | :letter_number | :other_number
}

// The signs that may be a word by themselves.
fn is_name_sign(c: Char) -> Bool {
  "&%#@?©®™°×№".contains("{c}") or unicode.category(c) == :currency_symbol
}

// Such as an arrow or part of a box. A missed shift key turns : into ; and | into \.
fn is_drawing_sign(c: Char) -> Bool {
  is_symbol = unicode.category(c) is :math_symbol | :modifier_symbol | :other_symbol
  is_arrow_letter = c is 'ˆ' | 'ˇ' | 'ꞈ' | 'ꜛ' | 'ꜜ'  // Unicode counts these as letters.
  (is_symbol and not is_name_sign(c)) or is_arrow_letter or c is ';' | '\\'
}

fn is_stroke(c: Char) -> Bool {
  c is '.' | '·' | '…' or unicode.category(c) is :dash_punctuation | :connector_punctuation
}
