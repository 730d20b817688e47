// Draws lines and captions in characters, in the same style as the input.
import ./drawing { Line, text_of }
import ./flat { Heading, Rectangle, Spot }

pub type Picture { frame: Rectangle, columns_per_square: Int, rows: List<List<Char>> }

// `columns_per_square` has to be even, so that a square has a middle column.
pub fn Picture.new(frame: Rectangle, columns_per_square: Int, lines: Map<Spot, Line>) -> Picture {
  require columns_per_square % 2 == 0

  blank_row = List.filled((frame.width() + 1) * columns_per_square + 1, Char(' '))
  var picture = Picture {
    frame,
    columns_per_square,
    rows: List.filled(2 * frame.height() + 1, blank_row),
  }

  for edge, line in lines {
    is_level = edge.is_level_edge()
    length = if is_level { columns_per_square - 1 } else { 1 }
    picture.write_at(edge, stroke(line, is_level).repeat(length))
    for corner in edge.ends() { picture.write_at(corner, joint(lines, corner)) }
  }

  picture
}

table stroke(line: Line, is_level: Bool) -> Str {
  :cut  | true  => "-"
  :cut  | false => "|"
  :fold | true  => "."
  :fold | false => ":"
}

// A line that runs straight through a corner isn't broken by a +.
fn joint(lines: Map<Spot, Line>, corner: Spot) -> Str {
  match Heading.all.map(heading => lines.get(corner.step(heading))) {
    [some(up), none, some(down), none] if up == down => stroke(up, false)
    [none, some(right), none, some(left)] if right == left => stroke(right, true)
    else => "+"
  }
}

fn Picture.row_of(self, spot: Spot) -> Int { spot.y - @frame.low.y }

// There's half a square of margin at each side, for writing that hangs over the frame.
fn Picture.column_of(self, spot: Spot) -> Int {
  (spot.x - @frame.low.x + 1) * @columns_per_square / 2
}

// Writes over whatever is there, with the text's middle at the spot.
pub fn Picture.write_at(edit self, middle: Spot, text: Str) {
  row = @row_of(middle)
  start = @column_of(middle) - text.char_count() / 2
  for at, c in text.char_list() { @rows[row][start + at] = c }
}

// Fills a square, up to the lines around it.
pub fn Picture.shade(edit self, square: Spot, c: Char) {
  for row in @row_of(square.step(:up))..=@row_of(square.step(:down)) {
    for column in @column_of(square.step(:left))..=@column_of(square.step(:right)) {
      if @rows[row][column] == ' ' { @rows[row][column] = c }
    }
  }
}

// Writes a caption near the middle of some squares that have lines all round them. Where there's
// too little room it leaves out the name, then the arrows, and then the tag too.
pub fn Picture.caption(edit self, squares: [Spot], tag: Str, name: Str, arrows: [Heading]) {
  signs = arrows.map(arrow => arrow.arrow).join("")
  heading = spaced([tag, signs])
  in_full: List<List<Text>> = [
    [spaced([tag, name, signs])],
    [heading, name],
    [heading] + name.words().map(word => copy word),
  ]
  for margin in [1, 0] {
    for block in in_full {
      if @write_block(squares, block, margin) { return }
    }
  }

  for short in [heading, "{tag}{signs}", copy tag] {
    if @write_block(squares, [short], 0) { return }
  }
}

pub fn Picture.caption_opening(edit self, squares: [Spot]) {
  if not @write_block(squares, ["open"], 0) { _ = @write_block(squares, ["o"], 0) }
}

fn spaced(parts: [Str]) -> Text { parts.filter(part => not part.is_empty()).join(" ") }

// Returns false if the lines don't fit anywhere. A blank space that begins among the squares lies
// wholly among them, since lines fence them in.
fn Picture.write_block(edit self, squares: [Spot], block: [Text], margin: Int) -> Bool {
  lines = block.filter(line => not line.is_empty()).map(line => line.char_list())
  width = (lines.map(line => line.size).max() else panic("a caption has a tag")) + 2 * margin
  Rectangle { low, high } = Rectangle.around(squares)
  best_row = (@row_of(low) + @row_of(high) - lines.size + 1) / 2
  best_column = (@column_of(low) + @column_of(high) - width + 1) / 2

  var best: (Int, Int, Int)? = none
  for square in squares {
    for row in @row_of(square.step(:up))..=@row_of(square) {
      for column in @column_of(square.step(:left))..@column_of(square.step(:right)) {
        distance = 2 * (row - best_row).abs() + (column - best_column).abs()
        if best is some((least, _, _)) and least <= distance { continue }
        if @is_blank(row, column, lines.size, width) { best = (distance, row, column) }
      }
    }
  }

  (_, top, left) = best else return false
  for index, line in lines {
    for at, c in line { @rows[top + index][left + (width - line.size) / 2 + at] = c }
  }

  true
}

fn Picture.is_blank(self, top: Int, left: Int, height: Int, width: Int) -> Bool {
  top + height <= @rows.size
    and left + width <= @rows[top].size
    and @rows[top..top + height].all(row => row[left..left + width].all(c => c == ' '))
}

// Its text, without the margin that wasn't used.
pub fn Picture.lines(self) -> List<Text> {
  margin = @rows.filter_map(row => row.find_where(c => c != ' ')).min() else 0
  @rows.map(row => copy text_of(row[margin..]).trim_end())
}
