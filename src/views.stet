// Draws each side of the carton as it's seen from outside.
import ./carton { Carton }
import ./contacts { prominence }
import ./flat { Heading, Spot, connected }
import ./grid { columns_per_square }
import ./lines { Line }
import ./pattern { PanelId }
import ./picture { Picture }
import ./sides { View, is_missing, view_of }
import ./space { Point, Pose, Side, is_right_angle }
import ./windows { gaping_squares }

const page_width = 100
const gap = 4

// The views under their names, as many to a row as fit the page. A side with no area is left out.
pub fn draw_views(carton: Carton) -> List<Text> {
  gaping = carton.windows.flat_map(window => gaping_squares(carton, window))
  var page = List<Text>(), top = 0, left = 0
  for side in Side.all {
    view = view_of(carton, side)
    if view.frame.width() == 0 or view.frame.height() == 0 { continue }

    lines = [copy side.name] + draw_view(carton, view, look(carton, side, view, gaping))
    width = max(lines[0].size, lines[1].size)
    if left > 0 and (side == :top or left + width > page_width) {
      top = page.size + 1
      left = 0
    }

    page.grow_to(top + lines.size, "")
    for index, line in lines { page[top + index] = page[top + index].pad_end(left) + line }
    left += width + gap
  }

  page
}

type Patch = panel(PanelId) | opening | missing

// What a square of a view meets first, and how far in that is.
data Sight { patch: Patch, depth: Int }

// Looks straight in through the air. At the same depth, what's met earlier here shows.
fn look(carton: Carton, side: Side, view: View, gaping: [Point]) -> Map<Spot, Sight> {
  var sights = Map<Spot, Sight>()
  for (id, pose) in panels_across(carton, side) {
    for square in carton.pattern.panels[id].squares {
      meet(edit sights, view, pose.place(square), :panel(id))
    }
  }

  for point in gaping { meet(edit sights, view, point, :missing) }

  for point in carton.body.squares_on(side) {
    meet(
      edit sights,
      view,
      point,
      if is_missing(carton, side, point) { :missing } else { :opening },
    )
  }

  sights
}

// A square that's seen edge on falls between the view's squares, so it never shows.
fn meet(edit sights: Map<Spot, Sight>, view: View, point: Point, patch: Patch) {
  (spot, depth) = view.locate(point)
  if sights.get(spot) is some(nearer) and nearer.depth <= depth { return }
  sights[spot] = Sight { patch, depth }
}

// The panels but tabs that face this side or away from it, the likeliest to show first.
fn panels_across(carton: Carton, side: Side) -> List<(PanelId, Pose)> {
  panels = carton.pattern.panels
  carton.poses
    .map((id, pose) => (id, pose))
    .filter(((id, pose)) => not panels[id].is_tab and not is_right_angle(pose.facing(), side))
    .sorted_by(((id, pose)) => (pose.facing() == side, prominence(panels[id]), -id))
    .reversed()
}

fn draw_view(carton: Carton, view: View, sights: Map<Spot, Sight>) -> List<Text> {
  squares = view.frame.squares()
  patches = Map.of(squares, square => (square, sights.get(square)?.patch else :opening))
  var outlines = Map<Spot, Line>()
  for square, patch in patches {
    for heading in Heading.all {
      if patches.get(square.next(heading)) != patch { outlines[square.step(heading)] = :cut }
    }
  }

  var picture = Picture(view.frame, columns_per_square / 2, outlines)
  for group in connected(squares, edge => outlines.has(edge)) {
    match patches.get(group[0]) else panic("every square has a patch") {
      :panel(id) => {
        (name, arrows) = print_seen(carton, id, view)
        picture.caption(group, "{id + 1}", name, arrows)
      }
      :opening => picture.caption_opening(group)
      :missing => for square in group { picture.shade(square, '#') }
    }
  }

  picture.lines()
}

// A panel's name and arrows, which can't be seen from behind.
fn print_seen(carton: Carton, id: PanelId, view: View) -> (Str, List<Heading>) {
  pose = carton.poses.get(id) else panic("a panel in view has a pose")
  if pose.facing() != view.pose.facing() { return ("plain", []) }

  panel = carton.pattern.panels[id]
  (
    panel.name,
    Heading.all.filter(
      seen => panel.arrows.any(drawn => pose.toward(drawn) == view.pose.toward(seen))
    ),
  )
}
