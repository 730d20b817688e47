// Splits the text of a drawing into comments, `open:` lines and the rows of the pattern.
import unicode
import ./mistakes { BadDrawing, Position }
import ./open_lines { names_side, open_keyword, read_sides }
import ./space { Side }

pub fn lines_of(text: Str) -> List<Str> { text.trim_prefix("\u{feff}").lines() }

// Whether these are just the sides that the `open:` lines name.
pub spec fn are_marked_open(lines: [Str], sides: [Side]) -> Bool {
  every side: Side {
    sides.has(side) == any written in lines {
      line = written.replace("\u{a0}", " ")
      not line.trim_start().starts_with("#")
        and line.trim_start().lower_ascii().starts_with(open_keyword)
        and names_side(line, side)
    }
  }
}

// A comment or an `open:` line leaves an empty row.
pub data Page { rows: List<List<Char>>, open_sides: List<Side> }

pub fn read_page(text: Str) -> Page {
  claim if succeeds { are_marked_open(lines_of(text), result.open_sides) }

  var rows = List<List<Char>>(), open_sides = List<Side>()
  lines = lines_of(text)
  for index, written in lines {
    invariant are_marked_open(lines[..index], open_sides)

    line = written.replace("\u{a0}", " ")
    if line.trim_start().starts_with("#") {
      rows.push([])
    } else if line.trim_start().lower_ascii().starts_with(open_keyword) {
      open_sides.extend(read_sides(line, index + 1))
      rows.push([])
    } else {
      // Wording keeps its no-break spaces, but any at the end of the line go as plain ones do.
      var row = written.char_list()
      row.truncate(line.trim_end().char_count())
      check_widths(row, index + 1)
      rows.push(row)
    }
  }

  Page { rows, open_sides }
}

fn check_widths(row: [Char], line: Int) {
  if row.find_where(c => c.is_unsafe_to_print() or c == '\t' or unicode.char_width(c) != 1)
      is some(at) {
    fail BadDrawing { mistake: :odd_width, position: Position { line, column: at + 1 } }
  }
}
