// Reads the text of a drawing into lines, words, wording and arrows on a grid of squares.
import unicode
import ./flat { Heading, Spot }
import ./grid { columns_per_square, first_corner, rows_per_square, spot_at }
import ./lines {
  Line, check_for_hidden_lines, joined_upright, line_drawn, take_corners, take_lines,
}
import ./mistakes { BadDrawing, Position }
import ./page { are_marked_open, lines_of, read_page }
import ./space { Side }
import ./wording { Glyph, quote }

// Wording is what's printed on a label, just as it was written, with its quotes.
pub type Mark = word(Text) | arrow(Heading) | wording(Text)

pub data Writing { mark: Mark, square: Spot, position: Position }

pub data Drawing {
  origin: Position,        // Where the spot (0, 0) is in the file.
  lines: Map<Spot, Line>,  // By edge, in reading order.
  writings: List<Writing>,
  open_sides: List<Side>,  // Those that an `open:` line marks as intended openings.
}

pub fn Drawing.position_of(self, spot: Spot) -> Position {
  Position {
    line: @origin.line + spot.y * rows_per_square / 2,
    column: @origin.column + spot.x * columns_per_square / 2,
  }
}

pub fn parse(text: Str) -> Drawing {
  // There's a fold just where dots were drawn, a reverse fold just where ~ was, and a cut just
  // where a solid line was, other than in wording.
  claim if succeeds {
    every spot: Spot {
      result.lines.get(spot) == line_drawn(read_page(text).rows, result.origin, spot)
    }
  }

  // Quotes never hide an upright line that runs into a +, or that carries on outside wording.
  claim if succeeds {
    every spot: Spot {
      if joined_upright(read_page(text).rows, result.origin, spot) is some(line) {
        result.lines.get(spot) == line
      }
    }
  }

  claim if succeeds { are_marked_open(lines_of(text), result.open_sides) }

  page = read_page(text)
  var rows = take page.rows
  origin = first_corner(rows)
  check_for_hidden_lines(rows, origin)

  lines = take_lines(edit rows, origin)
  var drawing = Drawing { origin, lines, writings: [], open_sides: page.open_sides }
  for index, edit row in rows {
    take_corners(edit row, origin, index + 1, drawing.lines)
    drawing.read_writings(row, index + 1)
  }

  drawing
}

table arrow_sign(sign: Char) -> Heading? {
  '^' or '↑' => :up
  '>' or '→' => :right
  '↓'        => :down
  '<' or '←' => :left
  else       => none
}

// Reads what's left of a row once its lines are gone.
fn Drawing.read_writings(edit self, row: [Glyph], line: Int) {
  var at = 0
  while at < row.size {
    start = at
    at += 1
    if row[start] is :sign(' ') { continue }

    position = Position { line, column: start + 1 }
    mark: Mark = match row[start] {
      :wording(_) => {
        at += 1 + (row[at..].find(:wording(quote)) else panic("wording ends with a quote"))
        :wording(Text.from_chars(chars_of(row[start..at])))
      }
      :sign(c) if arrow_sign(c) is some(heading) => :arrow(heading)
      :sign(_) => {
        while at < row.size and is_in_a_word(row[at]) { at += 1 }
        @read_word(chars_of(row[start..at]), position)
      }
    }

    // Writing on the grid belongs to the square after it, since no line runs through writing.
    spot = spot_at(@origin, position)
    @writings.push(Writing { mark, square: Spot { x: spot.x | 1, y: spot.y | 1 }, position })
  }
}

fn chars_of(glyphs: [Glyph]) -> List<Char> { glyphs.map(glyph => glyph.char()) }

fn is_in_a_word(glyph: Glyph) -> Bool { glyph is :sign(c) and c != ' ' and arrow_sign(c) is none }

// A line or an arrow that passed for a name would go unchecked, so a doubtful word is refused.
fn Drawing.read_word(self, chars: [Char], position: Position) -> Mark {
  word = Text.from_chars(chars)
  if chars.all(c => c is 'v' | 'V') { return :arrow(:down) }
  if chars.all(c => c is '-' | '.')
      or ["+", "|", ":", "~", "--", ".."].any(stroke => word.contains(stroke)) {
    fail BadDrawing { mistake: :off_grid, position }
  }

  if not is_name(chars) or @is_in_a_line(chars, position) {
    fail BadDrawing { mistake: :unknown_sign, position }
  }

  :word(word)
}

fn is_name(word: [Char]) -> Bool {
  if word is [c] and is_name_sign(c) { return true }

  word.any(c => is_letter_or_number(c) and c is not 'v' | 'V')
    and not word.any(c => is_drawing_sign(c))
}

// Such as "-2-" anywhere, or "-12" where a line would run from one corner to the next.
fn Drawing.is_in_a_line(self, word: [Char], position: Position) -> Bool {
  strokes = [word[0], word[word.size - 1]].count(c => is_stroke(c))
  before = spot_at(@origin, Position { ..position, column: position.column - 1 })
  follows_corner = before.x % 2 == 0 and before.y % 2 == 0
  strokes == 2 or (strokes == 1 and follows_corner and word.size == columns_per_square - 1)
}

fn is_letter_or_number(c: Char) -> Bool {
  unicode.is_letter(c) or unicode.category(c) is :decimal_number | :letter_number | :other_number
}

// The signs that may be a word by themselves.
fn is_name_sign(c: Char) -> Bool {
  "&%#@?©®™°×№".contains("{c}") or unicode.category(c) == :currency_symbol
}

// Such as an arrow or part of a box. A missed shift key turns : into ; and | into \.
fn is_drawing_sign(c: Char) -> Bool {
  is_symbol = unicode.category(c) is :math_symbol | :modifier_symbol | :other_symbol
  is_arrow_letter = c is 'ˆ' | 'ˇ' | 'ꞈ' | 'ꜛ' | 'ꜜ'  // Unicode counts these as letters.
  (is_symbol and not is_name_sign(c)) or is_arrow_letter or c is ';' | '\\'
}

fn is_stroke(c: Char) -> Bool {
  c is '.' | '·' | '…' or unicode.category(c) is :dash_punctuation | :connector_punctuation
}
