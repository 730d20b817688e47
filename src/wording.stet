// Pairs the quotes in a row, to tell a label's wording from the rest of the drawing.
import unicode

pub const quote: Char = '"'

// One character of the pattern. Only a sign can be part of a line, a corner, an arrow or a name.
// Wording includes its quotes.
pub type Glyph = sign(Char) | wording(Char)

pub type Row = List<Glyph>

pub fn Glyph.char(self) -> Char {
  match self {
    :sign(c) | :wording(c) => c
  }
}

spec fn is_inch_mark(chars: [Char], at: Int) -> Bool {
  0 < at < chars.size and chars[at] == quote and is_digit_or_fraction(chars[at - 1])
}

// Whether wording carries on after this character. It begins at a quote that's not an inch mark and
// has another after it, and ends at that one.
spec fn is_quoted_after(chars: [Char], at: Int) -> Bool {
  if not (0 <= at < chars.size) { return false }
  if chars[at] != quote { return is_quoted_after(chars, at - 1) }

  not is_quoted_after(chars, at - 1) and not is_inch_mark(chars, at) and chars[at + 1..].has(quote)
}

// Whether a character is one of a pair of quotes, or between them.
pub spec fn is_wording(chars: [Char], at: Int) -> Bool {
  is_quoted_after(chars, at - 1) or is_quoted_after(chars, at)
}

pub fn pair_quotes(chars: [Char]) -> Row {
  claim result.size == chars.size
  claim every at, c in chars {
    result[at] == if is_wording(chars, at) { Glyph.wording(c) } else { Glyph.sign(c) }
  }

  // An inch mark never begins wording, whatever follows it.
  claim every at in 1..chars.size {
    if is_inch_mark(chars, at) and result[at - 1] is :sign(_) { result[at] == :sign(quote) }
  }

  var row = List<Glyph>(), is_quoted = false
  row.reserve(chars.size)
  for at, c in chars {
    invariant is_quoted == is_quoted_after(chars, at - 1)

    was_quoted = copy is_quoted
    if c == quote {
      follows_number = at > 0 and is_digit_or_fraction(chars[at - 1])
      is_quoted = not was_quoted and not follows_number and chars[at + 1..].has(quote)
    }

    row.push(if was_quoted or is_quoted { :wording(c) } else { :sign(c) })
  }

  row
}

fn is_digit_or_fraction(c: Char) -> Bool { unicode.is_digit(c) or c is '¼'..='¾' | '⅐'..='⅟' | '↉' }

// Other wording leaves a row the same signs, and so the same lines, corners, words and arrows.
pub proof fn wording_changes_no_sign(one: [Char], other: [Char]) {
  require one.size == other.size
  require every at in 0..one.size {
    one[at] == other[at] or (is_wording(one, at) and one[at] != quote and other[at] != quote)
  }

  claim every at in 0..one.size {
    match pair_quotes(one)[at] {
      :sign(c) => pair_quotes(other)[at] == :sign(c)
      :wording(_) => pair_quotes(other)[at] is :wording(_)
    }
  }
}
