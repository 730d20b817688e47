// Reads a line such as "open: top, front", which marks whole sides as meant to be open.
import ./mistakes { BadDrawing, Position }
import ./space { Side }

pub const open_keyword = "open:"

// Whether a side's name is one of the words after the line's keyword.
pub spec fn names_side(line: Str, side: Side) -> Bool {
  start = line.size - line.trim_start().size + open_keyword.size
  start <= line.size
    and line.bytes[start..].lower_ascii().replace(",", " ").word_list().has(side.name.bytes)
}

pub fn read_sides(text: Str, line: Int) -> List<Side> {
  claim if succeeds {
    every side: Side { result.has(side) == names_side(text, side) }
  }

  start = text.size - text.trim_start().size + open_keyword.size
  bad = BadDrawing { mistake: :unknown_side, position: Position { line, column: start + 1 } }
  names = text[start..].lower_ascii().replace(",", " ")
  if names.is_blank() { fail bad }
  names.words().list().map(name => Side.from_name(name) else fail bad)
}
