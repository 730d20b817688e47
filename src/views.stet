// Each side of the carton as it's seen from outside: where its view lies in space, and its picture.
import ./carton { Carton }
import ./contacts { prominence }
import ./flat { Heading, Rectangle, Spot, connected }
import ./grid { columns_per_square }
import ./lines { Line }
import ./pattern { PanelId }
import ./picture { Picture }
import ./space { Bounds, Point, Pose, Side, is_right_angle, opposite }
import ./windows { gaping_squares }

// A side, laid out as a flat picture with the spot (0, 0) at its upper left.
pub data View { pose: Pose, frame: Rectangle }

// Walls are seen upright, and the top and bottom as they look when the front is tipped.
table view_axes(side: Side) -> (Side, Side) {
  :front  => (:right, :bottom)
  :right  => (:back, :bottom)
  :back   => (:left, :bottom)
  :left   => (:front, :bottom)
  :top    => (:right, :front)
  :bottom => (:right, :back)
}

// Whether one of the view's squares is at this point.
pub spec fn View.shows(self, point: Point) -> Bool {
  any square: Spot { @frame.has_square(square) and @pose.puts(square, point) }
}

// Whether it looks at the side from outside, upright or tipped, and counts from its upper left.
pub spec fn View.faces(self, side: Side) -> Bool {
  down: Side = match side {
    :top => :front
    :bottom => :back
    else => :bottom
  }

  @pose.facing() == side and @pose.down == down and @frame.low.x == 0 and @frame.low.y == 0
}

pub fn View.of(bounds: Bounds, side: Side) -> View {
  // The view shows the whole side, and nothing else.
  claim every point: Point { result.shows(point) == bounds.has_on_side(side, point) }
  claim result.faces(side)

  (across, down) = view_axes(side)
  origin = bounds.corner(side, opposite(across), opposite(down))
  far_corner = Spot { x: 2 * bounds.length(across), y: 2 * bounds.length(down) }
  view = View {
    pose: Pose { origin, across, down },
    frame: Rectangle { low: Spot { x: 0, y: 0 }, high: far_corner },
  }

  prove every point: Point {
    if bounds.has_on_side(side, point) { view.shows(point) }
  } by {
    shows_at_square(
      view,
      Spot { x: distance(origin, point, across), y: distance(origin, point, down) },
      point,
    )
  }

  view
}

spec fn distance(from: Point, to: Point, direction: Side) -> Int {
  (to.x - from.x) * direction.dx + (to.y - from.y) * direction.dy + (to.z - from.z) * direction.dz
}

proof fn shows_at_square(view: View, square: Spot, point: Point) {
  require view.frame.has_square(square), view.pose.puts(square, point)
  claim view.shows(point)
}

// Whether the point is this many squares straight in from a spot of the view.
pub spec fn View.looks_at(self, spot: Spot, inset: Int, point: Point) -> Bool {
  opaque

  out = @pose.facing()
  @pose.coordinates(spot)
    == (point.x + 2 * inset * out.dx, point.y + 2 * inset * out.dy, point.z + 2 * inset * out.dz)
}

pub spec fn View.is_at_inset(self, point: Point, inset: Int) -> Bool {
  any spot: Spot { @looks_at(spot, inset, point) }
}

// Whether the point is a whole number of squares further in than the view.
pub spec fn View.has_whole_inset(self, point: Point) -> Bool {
  (@pose.origin.reach(@pose.facing()) - point.reach(@pose.facing())) % 2 == 0
}

// The spot of the view that looks straight at a point, and the point's inset, which is how many
// squares further in it is.
pub fn View.locate(self, point: Point) -> (Spot, Int) {
  claim if @has_whole_inset(point) {
    every spot: Spot, inset: Int { @looks_at(spot, inset, point) == (result == (spot, inset)) }
  }

  Pose { origin, across, down } = @pose
  spot = Spot { x: origin.distance_to(point, across), y: origin.distance_to(point, down) }
  (spot, point.distance_to(origin, @pose.facing()) / 2)
}

pub spec fn is_view_of(carton: Carton, side: Side, view: View) -> Bool {
  opaque

  view == View.of(if side == :top { carton.body.box } else { carton.bounds }, side)
}

// A wall is seen at its full height, with any headers, and the top is the body's. Each view lies
// where its side would be without steps.
pub fn view_of(carton: Carton, side: Side) -> View {
  claim is_view_of(carton, side, result)
  claim every point: Point {
    (result.shows(point) and carton.body.box.has(point)) == carton.body.box.has_on_side(side, point)
  }

  View.of(if side == :top { carton.body.box } else { carton.bounds }, side)
}

const page_width = 100
const gap = 4

// The views under their names, as many to a row as fit the page. A side with no area is left out.
pub fn draw_views(carton: Carton) -> List<Text> {
  gaping = carton.windows.flat_map(window => gaping_squares(carton, window))
  var page = List<Text>(), top = 0, left = 0
  for side in Side.all {
    view = view_of(carton, side)
    if view.frame.width() == 0 or view.frame.height() == 0 { continue }

    lines = [copy side.name] + draw_view(carton, view, look(carton, side, view, gaping))
    width = max(lines[0].size, lines[1].size)
    if left > 0 and (side == :top or left + width > page_width) {
      top = page.size + 1
      left = 0
    }

    page.grow_to(top + lines.size, "")
    for index, line in lines { page[top + index] = page[top + index].pad_end(left) + line }
    left += width + gap
  }

  page
}

type Patch = panel(PanelId) | opening | missing

// What a square of a view meets first, and how many squares further in that is.
data Sight { patch: Patch, inset: Int }

// Looks straight in through the air. At the same inset, what's met earlier here shows.
fn look(carton: Carton, side: Side, view: View, gaping: [Point]) -> Map<Spot, Sight> {
  var sights = Map<Spot, Sight>()
  for (id, pose) in panels_across(carton, side) {
    for square in carton.pattern.panels[id].squares {
      meet(edit sights, view, pose.place(square), :panel(id))
    }
  }

  for point in gaping { meet(edit sights, view, point, :missing) }

  for point in carton.body.squares_on(side) {
    meet(edit sights, view, point, if carton.is_missing(side, point) { :missing } else { :opening })
  }

  sights
}

// A square that's seen edge on falls between the view's squares, so it never shows.
fn meet(edit sights: Map<Spot, Sight>, view: View, point: Point, patch: Patch) {
  (spot, inset) = view.locate(point)
  if sights.get(spot) is some(nearer) and nearer.inset <= inset { return }
  sights[spot] = Sight { patch, inset }
}

// The panels but tabs that face this side or away from it, the likeliest to show first.
fn panels_across(carton: Carton, side: Side) -> List<(PanelId, Pose)> {
  panels = carton.pattern.panels
  carton.poses
    .map((id, pose) => (id, pose))
    .filter(((id, pose)) => not panels[id].is_tab and not is_right_angle(pose.facing(), side))
    .sorted_by(((id, pose)) => (pose.facing() == side, prominence(panels[id]), -id))
    .reversed()
}

fn draw_view(carton: Carton, view: View, sights: Map<Spot, Sight>) -> List<Text> {
  squares = view.frame.squares()
  patches = Map.of(squares, square => (square, sights.get(square)?.patch else :opening))
  var outlines = Map<Spot, Line>()
  for square, patch in patches {
    for heading in Heading.all {
      if patches.get(square.next(heading)) != patch { outlines[square.step(heading)] = :cut }
    }
  }

  var picture = Picture(view.frame, columns_per_square / 2, outlines)
  for group in connected(squares, edge => outlines.has(edge)) {
    match patches.get(group[0]) else panic("every square has a patch") {
      :panel(id) => {
        (name, arrows) = print_seen(carton, id, view)
        picture.caption(group, "{id + 1}", name, arrows)
      }
      :opening => picture.caption_opening(group)
      :missing => for square in group { picture.shade(square, '#') }
    }
  }

  picture.lines()
}

// A panel's name and arrows, which can't be seen from behind.
fn print_seen(carton: Carton, id: PanelId, view: View) -> (Str, List<Heading>) {
  pose = carton.poses.get(id) else panic("a panel in view has a pose")
  if pose.facing() != view.pose.facing() { return ("plain", []) }

  panel = carton.pattern.panels[id]
  (
    panel.name,
    Heading.all.filter(
      seen => panel.arrows.any(drawn => pose.toward(drawn) == view.pose.toward(seen))
    ),
  )
}
