// Redraws the flat pattern, with its panels numbered and its matching edges lettered.
import ./flat { Rectangle, Spot }
import ./pattern { Pattern }
import ./picture { Picture }
import ./seams { Seam, letter }

// A cut between two panels is two edges, which may go to different seams.
type Lettering = whole(Text) | halves(before: Text, after: Text)

pub fn draw_pattern(pattern: Pattern, seams: [Seam]) -> List<Text> {
  // A square has room for a seam's name at each end, so squares widen when names go past Z.
  name_width = letter(max(seams.size - 1, 0)).size
  lines = pattern.drawing.lines
  var picture = Picture(Rectangle.around(lines.keys()), 2 * name_width + 2, lines)
  for edge, lettering in letterings(pattern, seams) {
    picture.write_at(edge, label(edge, lettering))
  }

  // A capital in a name could be taken for a seam's letter, or run into one.
  for id, panel in pattern.panels {
    picture.caption(panel.squares, "{id + 1}", panel.name.lower_ascii(), panel.arrows)
  }

  for opening in pattern.openings { picture.caption_opening(opening.squares) }
  picture.lines()
}

fn letterings(pattern: Pattern, seams: [Seam]) -> Map<Spot, Lettering> {
  shared_cuts = cuts_between_panels(pattern)
  var found = Map<Spot, Lettering>()
  for index, seam in seams {
    for lip in seam.lips {
      if not shared_cuts.has(lip.edge) {
        found[lip.edge] = :whole(letter(index))
      } else if edit found.get_or_insert(lip.edge, :halves("", "")) is :halves(before, after) {
        if lip.heading is :right | :down { before = letter(index) } else { after = letter(index) }
      }
    }
  }

  found
}

fn cuts_between_panels(pattern: Pattern) -> Set<Spot> {
  var edges = Set<Spot>()
  for id, panel in pattern.panels {
    for border in panel.borders {
      if border.line is :cut and border.neighbor is some(other) and other != id {
        edges.add(border.edge)
      }
    }
  }

  edges
}

// Halves are padded to one width, which keeps the divider on the line.
fn label(edge: Spot, lettering: Lettering) -> Text {
  match lettering {
    :whole(name) => name
    :halves(before, after) => {
      width = max(before.size, after.size)
      if edge.is_level_edge() {
        "{before.pad_start(width, '-')}/{after.pad_end(width, '-')}"
      } else {
        "{before.pad_start(width)}|{after.pad_end(width)}"
      }
    }
  }
}
