// Draws lines and captions in characters, in the same style as the input.
import unicode
import ./flat { Heading, Rectangle, Spot }
import ./lines { Line }

pub type Picture {
  pub readonly frame: Rectangle,
  pub readonly half_width: Int,  // How many columns there are from a square's edge to its middle.
  pub readonly rows: List<List<Char>>,
  has_letters: Bool,  // Whether capitals are kept for the letters of seams.
}

pub spec fn is_capital(c: Char) -> Bool { c is 'A'..='Z' }

pub spec fn Picture.shows(self, row: Int, column: Int, c: Char) -> Bool {
  0 <= row < @rows.size and 0 <= column < @rows[row].size and @rows[row][column] == c
}

// Whether a cell is this many columns to the right of a spot.
pub spec fn Picture.is_at(self, row: Int, column: Int, spot: Spot, offset: Int) -> Bool {
  row == spot.y - @frame.low.y and column == (spot.x - @frame.low.x + 1) * @half_width + offset
}

pub spec fn Picture.has_no_capitals(self) -> Bool {
  every row: Int, column: Int, c: Char { not (is_capital(c) and @shows(row, column, c)) }
}

pub spec fn Picture.has_grid_of(self, other: Picture) -> Bool {
  @frame == other.frame and @half_width == other.half_width and @has_letters == other.has_letters
}

pub spec fn Picture.has_capitals_of(self, other: Picture) -> Bool {
  every row: Int, column: Int, c: Char {
    if is_capital(c) { @shows(row, column, c) == other.shows(row, column, c) }
  }
}

pub fn Picture.new(
  frame: Rectangle,
  half_width: Int,
  lines: Map<Spot, Line>,
  has_letters: Bool = false,
) -> Picture {
  claim result.half_width == half_width
    and result.has_letters == has_letters
    and result.has_no_capitals()

  blank_row = List.filled((frame.width() + 1) * 2 * half_width + 1, Char(' '))
  var picture = Picture {
    frame,
    half_width,
    rows: List.filled(2 * frame.height() + 1, blank_row),
    has_letters,
  }

  for edge, line in lines {
    is_level = edge.is_level_edge()
    reach = if is_level { half_width - 1 } else { 0 }
    for offset in -reach..=reach { picture.put(edge, offset, stroke(line, is_level)) }
    for corner in edge.ends() { picture.put(corner, 0, joint(lines, corner)) }
  }

  picture
}

table stroke(line: Line, is_level: Bool) -> Char {
  :cut           | true  => '-'
  :cut           | false => '|'
  :fold(:away)   | true  => '.'
  :fold(:away)   | false => ':'
  :fold(:toward) | _     => '~'
}

// A line that runs straight through a corner isn't broken by a +.
fn joint(lines: Map<Spot, Line>, corner: Spot) -> Char {
  match Heading.all.map(heading => lines.get(corner.step(heading))) {
    [some(up), none, some(down), none] if up == down => stroke(up, false)
    [none, some(right), none, some(left)] if right == left => stroke(right, true)
    else => '+'
  }
}

fn Picture.row_of(self, spot: Spot) -> Int { spot.y - @frame.low.y }

// There's half a square of margin at each side, for writing that hangs over the frame.
fn Picture.column_of(self, spot: Spot) -> Int { (spot.x - @frame.low.x + 1) * @half_width }

// Writes over whatever is there, some columns to the right of the spot.
pub fn Picture.put(edit self, spot: Spot, offset: Int, c: Char) {
  claim @has_grid_of(old self)
  claim every row: Int, column: Int, shown: Char {
    @shows(row, column, shown)
      == if (old self).is_at(row, column, spot, offset) {
        shown == c
      } else {
        (old self).shows(row, column, shown)
      }
  }

  @rows[@row_of(spot)][@column_of(spot) + offset] = c
}

// Fills a square, up to the lines around it.
pub fn Picture.shade(edit self, square: Spot, c: Char) {
  for row in @row_of(square.step(:up))..=@row_of(square.step(:down)) {
    for column in @column_of(square.step(:left))..=@column_of(square.step(:right)) {
      if @rows[row][column] == ' ' { @rows[row][column] = c }
    }
  }
}

// Writes a caption near the middle of some squares that have lines all round them. Where there's
// too little room it leaves out the name, then the arrows, and then the tag too.
pub fn Picture.caption(edit self, squares: [Spot], tag: Str, name: Str, arrows: [Heading]) {
  claim @has_grid_of(old self)
  claim if @has_letters { @has_capitals_of(old self) }

  signs = arrows.map(arrow => arrow.arrow).join("")
  heading = spaced([tag, signs])
  in_full: List<List<Text>> = [
    [spaced([tag, name, signs])],
    [heading, name],
    [heading] + name.words().map(word => copy word),
  ]
  for margin in [1, 0] {
    for block in in_full {
      if @write_block(squares, block, margin) { return }
    }
  }

  for short in [heading, "{tag}{signs}", copy tag] {
    if @write_block(squares, [short], 0) { return }
  }
}

pub fn Picture.caption_opening(edit self, squares: [Spot]) {
  claim @has_grid_of(old self)
  claim if @has_letters { @has_capitals_of(old self) }

  if not @write_block(squares, ["open"], 0) { _ = @write_block(squares, ["o"], 0) }
}

fn spaced(parts: [Str]) -> Text { parts.filter(part => not part.is_empty()).join(" ") }

// Returns false if the lines don't fit anywhere. A blank space that begins among the squares lies
// wholly among them, since lines fence them in.
fn Picture.write_block(edit self, squares: [Spot], block: [Text], margin: Int) -> Bool {
  claim @has_grid_of(old self)
  claim if @has_letters { @has_capitals_of(old self) }

  lines = block.filter(line => not line.is_empty()).map(line => line.char_list())
  width = (lines.map(line => line.size).max() else panic("a caption has a tag")) + 2 * margin
  Rectangle { low, high } = Rectangle.around(squares)
  best_row = (@row_of(low) + @row_of(high) - lines.size + 1) / 2
  best_column = (@column_of(low) + @column_of(high) - width + 1) / 2

  var best: (Int, Int, Int)? = none
  for square in squares {
    for row in @row_of(square.step(:up))..=@row_of(square) {
      for column in @column_of(square.step(:left))..@column_of(square.step(:right)) {
        distance = 2 * (row - best_row).abs() + (column - best_column).abs()
        if best is some((least, _, _)) and least <= distance { continue }
        if @is_blank(row, column, lines.size, width) { best = (distance, row, column) }
      }
    }
  }

  (_, top, left) = best else return false
  for index, line in lines {
    for at, c in line {
      @write_on_blank(top + index, left + (width - line.size) / 2 + at, c)
    }
  }

  true
}

// A capital in a caption could be taken for a seam's letter, or run into one.
fn Picture.write_on_blank(edit self, row: Int, column: Int, c: Char) {
  require @rows[row][column] == ' '
  claim @has_grid_of(old self)
  claim if @has_letters { @has_capitals_of(old self) }

  // The prover can't see that Unicode's tables never give A to Z, so lower_ascii says so.
  @rows[row][column] = if @has_letters { unicode.lower_char(c).lower_ascii() } else { c }
}

fn Picture.is_blank(self, top: Int, left: Int, height: Int, width: Int) -> Bool {
  top + height <= @rows.size
    and left + width <= @rows[top].size
    and @rows[top..top + height].all(row => row[left..left + width].all(c => c == ' '))
}

// Its text, without the margin that wasn't used.
pub fn Picture.lines(self) -> List<Text> {
  margin =
    @rows.filter_map(row => row.find_where(c => c != ' ')).min() else panic("a picture has a line")
  @rows.map(row => copy Text.from_chars(row[margin..]).trim_end())
}
