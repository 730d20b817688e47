// Reads the words, arrows and wording in a row, and refuses what could be a mistyped line or arrow.
import unicode
import ./flat { Heading, Spot }
import ./grid { columns_per_square, spot_at }
import ./mistakes { BadDrawing, Position }
import ./wording { Glyph, quote }

// Wording is what's printed on a label, just as it was written, with its quotes.
pub type Mark = word(Text) | arrow(Heading) | wording(Text)

pub data Writing { mark: Mark, square: Spot, position: Position }

table arrow_sign(sign: Char) -> Heading? {
  '^' or '↑' => :up
  '>' or '→' => :right
  '↓'        => :down
  '<' or '←' => :left
  else       => none
}

// Reads what's left of a row once its lines are gone.
pub fn read_writings(row: [Glyph], origin: Position, line: Int) -> List<Writing> {
  var writings = List<Writing>(), at = 0
  while at < row.size {
    start = at
    at += 1
    if row[start] is :sign(' ') { continue }

    position = Position { line, column: start + 1 }
    mark: Mark = match row[start] {
      :wording(_) => {
        at += 1 + (row[at..].find(:wording(quote)) else panic("wording ends with a quote"))
        :wording(Text.from_chars(chars_of(row[start..at])))
      }
      :sign(c) if arrow_sign(c) is some(heading) => :arrow(heading)
      :sign(_) => {
        while at < row.size and is_in_a_word(row[at]) { at += 1 }
        read_word(chars_of(row[start..at]), origin, position)
      }
    }

    // Writing on the grid belongs to the square after it, since no line runs through writing.
    spot = spot_at(origin, position)
    writings.push(Writing { mark, square: Spot { x: spot.x | 1, y: spot.y | 1 }, position })
  }

  writings
}

fn chars_of(glyphs: [Glyph]) -> List<Char> { glyphs.map(glyph => glyph.char()) }

fn is_in_a_word(glyph: Glyph) -> Bool { glyph is :sign(c) and c != ' ' and arrow_sign(c) is none }

// A line or an arrow that passed for a name would go unchecked, so a doubtful word is refused.
fn read_word(chars: [Char], origin: Position, position: Position) -> Mark {
  word = Text.from_chars(chars)
  if chars.all(c => c is 'v' | 'V') { return :arrow(:down) }
  if chars.all(c => c is '-' | '.')
      or ["+", "|", ":", "~", "--", ".."].any(stroke => word.contains(stroke)) {
    fail BadDrawing { mistake: :off_grid, position }
  }

  if not is_name(chars) or is_in_a_line(chars, origin, position) {
    fail BadDrawing { mistake: :unknown_sign, position }
  }

  :word(word)
}

fn is_name(word: [Char]) -> Bool {
  if word is [c] and is_name_sign(c) { return true }

  word.any(c => is_letter_or_number(c) and c is not 'v' | 'V')
    and not word.any(c => is_drawing_sign(c))
}

// Such as "-2-" anywhere, or "-12" where a line would run from one corner to the next.
fn is_in_a_line(word: [Char], origin: Position, position: Position) -> Bool {
  strokes = [word[0], word[word.size - 1]].count(c => is_stroke(c))
  before = spot_at(origin, Position { ..position, column: position.column - 1 })
  follows_corner = before.x % 2 == 0 and before.y % 2 == 0
  strokes == 2 or (strokes == 1 and follows_corner and word.size == columns_per_square - 1)
}

fn is_letter_or_number(c: Char) -> Bool {
  unicode.is_letter(c) or unicode.category(c) is :decimal_number | :letter_number | :other_number
}

// The signs that may be a word by themselves.
fn is_name_sign(c: Char) -> Bool {
  "&%#@?©®™°×№".contains("{c}") or unicode.category(c) == :currency_symbol
}

// Such as an arrow or part of a box. A missed shift key turns : into ; and | into \.
fn is_drawing_sign(c: Char) -> Bool {
  is_symbol = unicode.category(c) is :math_symbol | :modifier_symbol | :other_symbol
  is_arrow_letter = c is 'ˆ' | 'ˇ' | 'ꞈ' | 'ꜛ' | 'ꜜ'  // Unicode counts these as letters.
  (is_symbol and not is_name_sign(c)) or is_arrow_letter or c is ';' | '\\'
}

fn is_stroke(c: Char) -> Bool {
  c is '.' | '·' | '…' or unicode.category(c) is :dash_punctuation | :connector_punctuation
}
