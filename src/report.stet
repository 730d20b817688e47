// Puts what was found into words.
import unicode
import ./flat { Rectangle, Spot }
import ./pattern { Pattern }

pub fn write(pattern: Pattern) -> Text {
  [section("Panels", panel_table(pattern)), section("Cut out", cutout_lines(pattern))]
    .filter(text => not text.is_empty())
    .join("\n")
}

// A section with no lines is left out.
fn section(title: Str, lines: [Text]) -> Text {
  if lines.is_empty() { return "" }
  "{title}\n" + lines.map(line => if line.is_empty() { "\n" } else { "  {line}\n" }).join("")
}

// Such as "3 x 2", or "5 squares within 3 x 2" for a shape that isn't a rectangle.
fn shape(squares: [Spot]) -> Text {
  bounds = Rectangle.around(squares)
  size = "{bounds.width()} x {bounds.height()}"
  is_rectangle = squares.size == bounds.width() * bounds.height()
  if is_rectangle { size } else { "{squares.size.with_noun("square")} within {size}" }
}

fn panel_table(pattern: Pattern) -> List<Text> {
  var rows = List<List<Text>>()
  for id, panel in pattern.panels {
    position = pattern.drawing.position_of(panel.squares[0])
    rows.push([pattern.title(id), shape(panel.squares), "{position}"])
  }

  unicode.format_table(rows, []).lines().map(line => copy line)
}

fn cutout_lines(pattern: Pattern) -> List<Text> {
  pattern.cutouts.map(squares => "{shape(squares)} at {pattern.drawing.position_of(squares[0])}")
}
