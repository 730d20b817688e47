// Lays a grid of squares over the characters of a drawing.
import ./flat { Spot }
import ./mistakes { BadDrawing, Position }
import ./wording { Row }

// Terminal characters are about twice as tall as they're wide, so this looks square.
pub const columns_per_square = 4
pub const rows_per_square = 2

// The grid's origin, which is where the spot (0, 0) is in the file.
pub fn first_corner(rows: [Row]) -> Position {
  for index, row in rows {
    if row.find(:sign('+')) is some(at) { return Position { line: index + 1, column: at + 1 } }
  }

  fail BadDrawing { mistake: :no_pattern, position: Position { line: 1, column: 1 } }
}

// The corner, edge or square that a character is drawn on.
pub fn spot_at(origin: Position, position: Position) -> Spot {
  columns = position.column - origin.column
  between_corners = if columns % columns_per_square == 0 { 0 } else { 1 }
  Spot {
    x: 2 * columns.floor_div(columns_per_square) + between_corners,
    y: position.line - origin.line,
  }
}
