// Reads the text of a drawing into lines, words, wording and arrows on a grid of squares.
import unicode
import ./flat { Heading, Spot }
import ./grid { columns_per_square, first_corner, rows_per_square, spot_at }
import ./mistakes { BadDrawing, Position }
import ./page { are_marked_open, lines_of, read_page }
import ./space { Bend, Side }

const quote: Char = '"'

// Stands in for each character of wording. It isn't one column wide, so no drawing has it.
const mask: Char = '\0'

pub type Line = cut | fold(Bend)

// Wording is what's printed on a label, just as it was written, with its quotes.
pub type Mark = word(Text) | arrow(Heading) | wording(Text)

pub data Writing { mark: Mark, square: Spot, position: Position }

pub data Drawing {
  origin: Position,        // Where the spot (0, 0) is in the file.
  lines: Map<Spot, Line>,  // By edge, in reading order.
  writings: List<Writing>,
  open_sides: List<Side>,  // Those that an `open:` line marks as intended openings.
}

pub fn Drawing.position_of(self, spot: Spot) -> Position {
  Position {
    line: @origin.line + spot.y * rows_per_square / 2,
    column: @origin.column + spot.x * columns_per_square / 2,
  }
}

// The line that a row of the file shows at a spot. The spot's middle is `at` characters along it.
spec fn line_in_row(row: [Char], at: Int, spot: Spot) -> Line? {
  if spot.x % 2 == 0 and spot.y % 2 != 0 and 0 <= at < row.size {
    if row[at] == '|' { return :cut }
    if row[at] == ':' { return :fold(:away) }
    if row[at] == '~' { return :fold(:toward) }
  }

  if spot.x % 2 != 0 and spot.y % 2 == 0 and 2 <= at < row.size - 1 {
    (left, middle, right) = (row[at - 1], row[at], row[at + 1])
    if left == '-' and middle == '-' and right == '-' { return :cut }
    if left == '.' and (middle == '.' or middle == ' ') and right == '.' { return :fold(:away) }
    if left == ' ' and middle == '.' and right == ' ' { return :fold(:away) }
    if left == '~' and middle == '~' and right == '~' { return :fold(:toward) }
  }

  none
}

// The line that's drawn at a spot, on a grid with a corner at `origin`.
spec fn line_drawn(rows: [List<Char>], origin: Position, spot: Spot) -> Line? {
  index = origin.line - 1 + spot.y
  if 0 <= index < rows.size {
    line_in_row(rows[index], origin.column - 1 + 2 * spot.x, spot)
  } else {
    none
  }
}

// The character at a place in the rows, unless it's wording.
spec fn sign_at(rows: [List<Char>], index: Int, at: Int) -> Char? {
  if 0 <= index < rows.size and not is_wording(rows[index], at) {
    rows[index].get(at)
  } else {
    none
  }
}

// Whether an upright line is drawn at the spot, in quotes or not, and straight above or below it,
// outside wording, is a + or the same sign.
spec fn is_joined_upright(rows: [List<Char>], origin: Position, spot: Spot) -> Bool {
  (index, at) = (origin.line - 1 + spot.y, origin.column - 1 + 2 * spot.x)
  (above, below) = (sign_at(rows, index - 1, at), sign_at(rows, index + 1, at))
  spot.y % 2 != 0
    and line_drawn(rows, origin, spot) is not none
    and (above == '+' or below == '+' or above == rows[index][at] or below == rows[index][at])
}

pub fn parse(text: Str) -> Drawing {
  // There's a fold just where dots were drawn, a reverse fold just where ~ was, and a cut just
  // where a solid line was, other than in wording.
  claim if succeeds {
    every spot: Spot {
      result.lines.get(spot)
        == line_drawn(read_page(text).rows.map(row => masked(row)), result.origin, spot)
    }
  }

  // Quotes never hide an upright line that runs into a +, or that carries on outside wording.
  claim if succeeds {
    every spot: Spot {
      if is_joined_upright(read_page(text).rows, result.origin, spot) {
        result.lines.get(spot) == line_drawn(read_page(text).rows, result.origin, spot)
      }
    }
  }

  claim if succeeds { are_marked_open(lines_of(text), result.open_sides) }

  page = read_page(text)
  var rows = page.rows.map(row => masked(row))
  spec drawn = rows
  var drawing = Drawing {
    origin: first_corner(rows),
    lines: Map(),
    writings: [],
    open_sides: page.open_sides,
  }

  drawing.check_wording(rows, page.rows)

  spec origin = drawing.origin
  for index, edit row in rows {
    invariant every spot: Spot {
      drawing.lines.get(spot) == line_drawn(drawn[..index], origin, spot)
    }

    drawing.take_lines(edit row, index + 1)
  }

  for index, edit row in rows {
    drawing.take_corners(edit row, index + 1)
    drawing.read_writings(row, page.rows[index], index + 1)
  }

  drawing
}

fn is_digit_or_fraction(c: Char) -> Bool { unicode.is_digit(c) or c is '¼'..='¾' | '⅐'..='⅟' | '↉' }

spec fn is_inch_mark(row: [Char], at: Int) -> Bool {
  0 < at < row.size and row[at] == quote and is_digit_or_fraction(row[at - 1])
}

// Whether wording carries on after this character. It begins at a quote that's not an inch mark and
// has another after it, and ends at that one.
spec fn is_open_after(row: [Char], at: Int) -> Bool {
  if not (0 <= at < row.size) { return false }
  if row[at] != quote { return is_open_after(row, at - 1) }

  not is_open_after(row, at - 1) and not is_inch_mark(row, at) and row[at + 1..].has(quote)
}

// Whether a character is one of a pair of quotes, or between them.
spec fn is_wording(row: [Char], at: Int) -> Bool {
  is_open_after(row, at - 1) or is_open_after(row, at)
}

spec fn shown_at(row: [Char], at: Int) -> Char {
  if is_wording(row, at) { mask } else if row[at].is_space() { ' ' } else { row[at] }
}

// The row with its wording masked, and a plain space for each other kind. Blanks wouldn't do for
// wording, since a dot between two blanks is a fold.
fn masked(row: [Char]) -> List<Char> {
  claim result.size == row.size
  claim every at in 0..row.size { result[at] == shown_at(row, at) }

  // An inch mark never begins wording, whatever follows it.
  claim every at in 1..row.size {
    if is_inch_mark(row, at) and result[at - 1] != mask { result[at] == quote }
  }

  var shown = List<Char>(), is_open = false
  for at, c in row {
    invariant is_open == is_open_after(row, at - 1)

    was_open = copy is_open
    if c == quote {
      follows_number = at > 0 and is_digit_or_fraction(row[at - 1])
      is_open = not was_open and not follows_number and row[at + 1..].has(quote)
    }

    shown.push(if was_open or is_open { mask } else if c.is_space() { ' ' } else { c })
  }

  shown
}

// Lines, corners, words and arrows are read from the masked row, so other wording can't change
// them.
pub proof fn wording_is_hidden(one: [Char], other: [Char]) {
  require one.size == other.size
  require every at in 0..one.size {
    one[at] == other[at] or (is_wording(one, at) and one[at] != quote and other[at] != quote)
  }

  claim masked(one) == masked(other)
}

table level_line(stroke: [Char]) -> Line? {
  ['-', '-', '-'] => :cut
  ['.', '.', '.'] or [' ', '.', ' '] or ['.', ' ', '.'] => :fold(:away)
  ['~', '~', '~'] => :fold(:toward)
  else            => none
}

table upright_line(stroke: Char) -> Line? {
  '|'  => :cut
  ':'  => :fold(:away)
  '~'  => :fold(:toward)
  else => none
}

// Whether `rows` are the rows that were written, with their wording masked.
spec fn are_masked(rows: [List<Char>], written: [List<Char>]) -> Bool {
  rows.size == written.size and every index in 0..rows.size {
    rows[index].size == written[index].size
      and every at in 0..rows[index].size { rows[index][at] == shown_at(written[index], at) }
  }
}

// Refuses wording that hides part of an upright line, as it may if a quote was forgotten.
fn Drawing.check_wording(self, rows: [List<Char>], written: [List<Char>]) {
  proved require are_masked(rows, written)
  claim succeeds == every spot: Spot {
    if is_joined_upright(written, @origin, spot) {
      line_drawn(rows, @origin, spot) == line_drawn(written, @origin, spot)
    }
  }

  for index, row in rows {
    for at, c in row {
      invariant every spot: Spot {
        if is_joined_upright(written, @origin, spot)
            and (@origin.line - 1 + spot.y < index
              or (@origin.line - 1 + spot.y == index and @origin.column - 1 + 2 * spot.x < at)) {
          line_drawn(rows, @origin, spot) == line_drawn(written, @origin, spot)
        }
      }

      if c != mask { continue }

      position = Position { line: index + 1, column: at + 1 }
      spot = spot_at(@origin, position)
      sign = written[index][at]
      if spot.x % 2 != 0 or spot.y % 2 == 0 or upright_line(sign) is none { continue }

      if joins(rows, index - 1, at, sign) or joins(rows, index + 1, at, sign) {
        fail BadDrawing { mistake: :hidden_line, position }
      }
    }
  }
}

// Whether a masked row has a + or the same sign at this place, which may be off the page.
fn joins(rows: [List<Char>], index: Int, at: Int, sign: Char) -> Bool {
  rows.get(index) is some(row) and row.get(at) is some(c) and (c == '+' or c == sign)
}

// Records the lines in a row, and blanks them out.
fn Drawing.take_lines(edit self, edit row: List<Char>, line: Int) {
  proved require every spot, _ in @lines { @origin.line + spot.y != line }
  claim @origin == old @origin
  claim every spot: Spot {
    @lines.get(spot)
      == if @origin.line + spot.y == line {
        line_in_row(old row, @origin.column - 1 + 2 * spot.x, spot)
      } else {
        (old @lines).get(spot)
      }
  }

  for at in 0..row.size {
    invariant every later in at..row.size {
      row[later] == (old row)[later]
        or ((line - @origin.line) % 2 == 0
          and later - (later + 1 - @origin.column).floor_mod(4) < at)
    }

    invariant every spot: Spot {
      @lines.get(spot)
        == if @origin.line + spot.y == line
            and @origin.column - 1 + 2 * (spot.x - spot.x.floor_mod(2)) < at {
              line_in_row(old row, @origin.column - 1 + 2 * spot.x, spot)
            } else {
              (old @lines).get(spot)
            }
    }

    spot = spot_at(@origin, Position { line, column: at + 1 })
    if spot.x % 2 != 0 { continue }

    if spot.y % 2 != 0 {
      @lines[spot] = upright_line(row[at]) else continue
      row[at] = ' '
    } else {
      end = min(at + columns_per_square, row.size)
      @lines[spot.step(:right)] = level_line(row[at + 1..end]) else continue
      for stroke in at + 1..end { row[stroke] = ' ' }
    }
  }
}

// Blanks out the corners that lines run into, where any line character will do.
fn Drawing.take_corners(self, edit row: List<Char>, line: Int) {
  for at in 0..row.size {
    position = Position { line, column: at + 1 }
    spot = spot_at(@origin, position)
    is_corner = spot.x % 2 == 0 and spot.y % 2 == 0
    if not is_corner or not Heading.all.any(heading => @lines.has(spot.step(heading))) { continue }

    if row[at] is not ' ' | '+' | '-' | '.' | '|' | ':' | '~' {
      fail BadDrawing { mistake: :off_grid, position }
    }

    row[at] = ' '
  }
}

table arrow_sign(sign: Char) -> Heading? {
  '^' or '↑' => :up
  '>' or '→' => :right
  '↓'        => :down
  '<' or '←' => :left
  else       => none
}

// Reads what's left of a row once its lines are gone. Wording comes from the row as it was written.
fn Drawing.read_writings(edit self, row: [Char], written: [Char], line: Int) {
  var at = 0
  while at < row.size {
    start = at
    at += 1
    if row[start] == ' ' { continue }

    position = Position { line, column: start + 1 }
    mark: Mark = if arrow_sign(row[start]) is some(heading) {
      :arrow(heading)
    } else if row[start] == mask {
      at += 1 + (written[at..].find(quote) else panic("only a pair of quotes is masked"))
      :wording(Text.from_chars(written[start..at]))
    } else {
      while at < row.size and is_in_a_word(row[at]) { at += 1 }
      @read_word(row[start..at], position)
    }

    // Writing on the grid belongs to the square after it, since no line runs through writing.
    spot = spot_at(@origin, position)
    @writings.push(Writing { mark, square: Spot { x: spot.x | 1, y: spot.y | 1 }, position })
  }
}

fn is_in_a_word(c: Char) -> Bool { c != ' ' and c != mask and arrow_sign(c) is none }

// A line or an arrow that passed for a name would go unchecked, so a doubtful word is refused.
fn Drawing.read_word(self, chars: [Char], position: Position) -> Mark {
  word = Text.from_chars(chars)
  if chars.all(c => c is 'v' | 'V') { return :arrow(:down) }
  if chars.all(c => c is '-' | '.')
      or ["+", "|", ":", "~", "--", ".."].any(stroke => word.contains(stroke)) {
    fail BadDrawing { mistake: :off_grid, position }
  }

  if not is_name(chars) or @is_in_a_line(chars, position) {
    fail BadDrawing { mistake: :unknown_sign, position }
  }

  :word(word)
}

fn is_name(word: [Char]) -> Bool {
  if word is [c] and is_name_sign(c) { return true }

  word.any(c => is_letter_or_number(c) and c is not 'v' | 'V')
    and not word.any(c => is_drawing_sign(c))
}

// Such as "-2-" anywhere, or "-12" where a line would run from one corner to the next.
fn Drawing.is_in_a_line(self, word: [Char], position: Position) -> Bool {
  strokes = [word[0], word[word.size - 1]].count(c => is_stroke(c))
  before = spot_at(@origin, Position { ..position, column: position.column - 1 })
  follows_corner = before.x % 2 == 0 and before.y % 2 == 0
  strokes == 2 or (strokes == 1 and follows_corner and word.size == columns_per_square - 1)
}

fn is_letter_or_number(c: Char) -> Bool {
  unicode.is_letter(c) or unicode.category(c) is :decimal_number | :letter_number | :other_number
}

// The signs that may be a word by themselves.
fn is_name_sign(c: Char) -> Bool {
  "&%#@?©®™°×№".contains("{c}") or unicode.category(c) == :currency_symbol
}

// Such as an arrow or part of a box. A missed shift key turns : into ; and | into \.
fn is_drawing_sign(c: Char) -> Bool {
  is_symbol = unicode.category(c) is :math_symbol | :modifier_symbol | :other_symbol
  is_arrow_letter = c is 'ˆ' | 'ˇ' | 'ꞈ' | 'ꜛ' | 'ꜜ'  // Unicode counts these as letters.
  (is_symbol and not is_name_sign(c)) or is_arrow_letter or c is ';' | '\\'
}

fn is_stroke(c: Char) -> Bool {
  c is '.' | '·' | '…' or unicode.category(c) is :dash_punctuation | :connector_punctuation
}
