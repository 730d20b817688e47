// Splits the text of a drawing into comments, `open:` lines and the rows of the pattern.
//
// This is the one module that knows of spaces other than the plain one. Outside wording, a no-break
// space counts as a plain one in every kind of line. Others, such as the thin space, count as one
// only in the pattern's rows.
import unicode
import ./mistakes { BadDrawing, Position }
import ./open_lines { names_side, open_keyword, read_sides }
import ./space { Side }
import ./wording { Row, is_wording, pair_quotes }

// There's a row for each line of the text. A comment or an `open:` line leaves an empty one.
pub data Page { rows: List<Row>, open_sides: List<Side> }

pub fn lines_of(text: Str) -> List<Str> { text.trim_prefix("\u{feff}").lines() }

// Whether these are just the sides that the `open:` lines name.
pub spec fn are_marked_open(lines: [Str], sides: [Side]) -> Bool {
  every side: Side {
    sides.has(side) == any written in lines {
      line = written.replace("\u{a0}", " ")
      not line.trim_start().starts_with("#")
        and line.trim_start().lower_ascii().starts_with(open_keyword)
        and names_side(line, side)
    }
  }
}

// Whether the row has these characters, as wording just where they're in quotes, and with plain
// spaces elsewhere.
spec fn is_row_of(chars: [Char], row: Row) -> Bool {
  row.size == chars.size and every at, c in chars {
    row[at]
      == if is_wording(chars, at) {
        :wording(c)
      } else {
        :sign(if c.is_space() { ' ' } else { c })
      }
  }
}

// Whether each row is read from the start of its line.
spec fn are_rows_of(lines: [Str], rows: [Row]) -> Bool {
  rows.size == lines.size and every index, row in rows {
    is_row_of(lines[index].char_list().first_items(row.size), row)
  }
}

pub fn read_page(text: Str) -> Page {
  claim if succeeds { are_marked_open(lines_of(text), result.open_sides) }
  claim if succeeds { are_rows_of(lines_of(text), result.rows) }

  var rows = List<Row>(), open_sides = List<Side>()
  lines = lines_of(text)
  for index, written in lines {
    invariant are_marked_open(lines[..index], open_sides)

    line = written.replace("\u{a0}", " ")
    if line.trim_start().starts_with("#") {
      rows.push([])
    } else if line.trim_start().lower_ascii().starts_with(open_keyword) {
      open_sides.extend(read_sides(line, index + 1))
      rows.push([])
    } else {
      // Wording keeps its no-break spaces, so `line` only says where the row ends.
      width = line.trim_end().char_count()
      rows.push(read_row(written.char_list().first_items(width), index + 1))
    }
  }

  Page { rows, open_sides }
}

fn read_row(chars: [Char], line: Int) -> Row {
  claim if succeeds { is_row_of(chars, result) }

  var row = pair_quotes(chars)
  for at, c in chars {
    if c is ' '..='~' { continue }  // Most characters need no look at Unicode's tables.

    if not is_one_column_wide(c) {
      fail BadDrawing { mistake: :odd_width, position: Position { line, column: at + 1 } }
    }

    if c.is_space() and row[at] is :sign(_) { row[at] = :sign(' ') }
  }

  row
}

fn is_one_column_wide(c: Char) -> Bool {
  not c.is_unsafe_to_print() and c != '\t' and unicode.char_width(c) == 1
}
