// Draws each side of the carton as it's seen from outside.
import ./carton { Carton }
import ./contacts { outermost }
import ./drawing { Line, columns_per_square }
import ./flat { Heading, Spot, connected }
import ./pattern { PanelId }
import ./picture { Picture }
import ./sides { View, cover, gaping_squares, view_of }
import ./space { Point, Side }

const page_width = 100
const gap = 4

// The views under their names, as many to a row as fit the page. A side with no area is left out.
pub fn draw_views(carton: Carton) -> List<Text> {
  shown = outermost(carton)
  gaping = Set.of(carton.windows.flat_map(window => gaping_squares(carton, window)))
  var page = List<Text>(), top = 0, left = 0
  for side in Side.all {
    view = view_of(carton, side)
    if view.frame.width() == 0 or view.frame.height() == 0 { continue }

    lines = [copy side.name] + draw_view(carton, view, point => {
      if gaping.has(point) { :missing } else { patch_at(carton, shown, side, point) }
    })

    width = max(lines[0].size, lines[1].size)
    if left > 0 and (side == :top or left + width > page_width) {
      top = page.size + 1
      left = 0
    }

    page.grow_to(top + lines.size, "")
    for index, line in lines { page[top + index] = page[top + index].pad_end(left) + line }
    left += width + gap
  }

  page
}

type Patch = panel(PanelId) | opening | missing

fn draw_view(carton: Carton, view: View, patch_of: fn(Point) -> Patch) -> List<Text> {
  squares = view.frame.squares()
  patches = Map.of(squares, square => (square, patch_of(view.pose.place(square))))
  var outlines = Map<Spot, Line>()
  for square, patch in patches {
    for heading in Heading.all {
      if patches.get(square.next(heading)) != patch { outlines[square.step(heading)] = :cut }
    }
  }

  var picture = Picture(view.frame, columns_per_square / 2, outlines)
  for group in connected(squares, edge => outlines.has(edge)) {
    match patches.get(group[0]) else panic("every square has a patch") {
      :panel(id) => picture.caption(
        group,
        "{id + 1}",
        carton.pattern.panels[id].name,
        arrows_seen(carton, id, view),
      )
      :opening => picture.caption_opening(group)
      :missing => for square in group { picture.shade(square, '#') }
    }
  }

  picture.lines()
}

fn patch_at(carton: Carton, shown: Map<Point, PanelId>, side: Side, point: Point) -> Patch {
  match cover(carton, side, point) {
    :card => :panel(shown.get(point) else panic("a covered square has a panel"))
    :opening => :opening
    :missing => :missing
  }
}

fn arrows_seen(carton: Carton, id: PanelId, view: View) -> List<Heading> {
  pose = carton.poses.get(id) else panic("a panel in view has a pose")
  arrows = carton.pattern.panels[id].arrows
  Heading.all.filter(seen => arrows.any(drawn => pose.toward(drawn) == view.pose.toward(seen)))
}
