// Reads the text of a drawing into lines, words, wording and arrows on a grid of squares.
import ./flat { Spot }
import ./grid { columns_per_square, first_corner, rows_per_square }
import ./lines {
  Line, check_for_hidden_lines, joined_upright, line_drawn, take_corners, take_lines,
}
import ./mistakes { Position }
import ./page { are_marked_open, lines_of, read_page }
import ./space { Side }
import ./writing { Writing, read_writings }

pub data Drawing {
  origin: Position,        // Where the spot (0, 0) is in the file.
  lines: Map<Spot, Line>,  // By edge, in reading order.
  writings: List<Writing>,
  open_sides: List<Side>,  // Those that an `open:` line marks as intended openings.
}

pub fn Drawing.position_of(self, spot: Spot) -> Position {
  Position {
    line: @origin.line + spot.y * rows_per_square / 2,
    column: @origin.column + spot.x * columns_per_square / 2,
  }
}

pub fn parse(text: Str) -> Drawing {
  // There's a fold just where dots were drawn, a reverse fold just where ~ was, and a cut just
  // where a solid line was, other than in wording.
  claim if succeeds {
    every spot: Spot {
      result.lines.get(spot) == line_drawn(read_page(text).rows, result.origin, spot)
    }
  }

  // Quotes never hide an upright line that runs into a +, or that carries on outside wording.
  claim if succeeds {
    every spot: Spot {
      if joined_upright(read_page(text).rows, result.origin, spot) is some(line) {
        result.lines.get(spot) == line
      }
    }
  }

  claim if succeeds { are_marked_open(lines_of(text), result.open_sides) }

  page = read_page(text)
  var rows = take page.rows
  origin = first_corner(rows)
  check_for_hidden_lines(rows, origin)

  lines = take_lines(edit rows, origin)
  var writings = List<Writing>()
  for index, edit row in rows {
    take_corners(edit row, origin, index + 1, lines)
    writings.append(read_writings(row, origin, index + 1))
  }

  Drawing { origin, lines, writings, open_sides: page.open_sides }
}
