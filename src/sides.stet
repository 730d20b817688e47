// Finds the holes in each side of the body.
part proofs/sides

import ./carton { Carton }
import ./flat { Rectangle, Spot, are_apart, connected, hangs_together, has_no_repeats }
import ./space { Bounds, Point, Pose, Side, opposite }

// A side, laid out as a flat picture with the spot (0, 0) at its upper left.
pub data View { pose: Pose, frame: Rectangle }

// Walls are seen upright, and the top and bottom as they look when the front is tipped.
table view_axes(side: Side) -> (Side, Side) {
  :front  => (:right, :bottom)
  :right  => (:back, :bottom)
  :back   => (:left, :bottom)
  :left   => (:front, :bottom)
  :top    => (:right, :front)
  :bottom => (:right, :back)
}

// Whether one of the view's squares is at this point.
pub spec fn View.shows(self, point: Point) -> Bool {
  any square: Spot { @frame.has_square(square) and @pose.puts(square, point) }
}

// Whether it looks at the side from outside, upright or tipped, and counts from its upper left.
pub spec fn View.faces(self, side: Side) -> Bool {
  down: Side = match side {
    :top => :front
    :bottom => :back
    else => :bottom
  }

  @pose.facing() == side and @pose.down == down and @frame.low.x == 0 and @frame.low.y == 0
}

pub fn View.of(bounds: Bounds, side: Side) -> View {
  // The view shows the whole side, and nothing else.
  claim every point: Point { result.shows(point) == bounds.has_on_side(side, point) }
  claim result.faces(side)

  (across, down) = view_axes(side)
  origin = bounds.corner(side, opposite(across), opposite(down))
  far_corner = Spot { x: 2 * bounds.length(across), y: 2 * bounds.length(down) }
  view = View {
    pose: Pose { origin, across, down },
    frame: Rectangle { low: Spot { x: 0, y: 0 }, high: far_corner },
  }

  prove every point: Point {
    if bounds.has_on_side(side, point) { view.shows(point) }
  } by {
    shown_at(
      view,
      Spot { x: distance(origin, point, across), y: distance(origin, point, down) },
      point,
    )
  }

  view
}

spec fn distance(from: Point, to: Point, direction: Side) -> Int {
  (to.x - from.x) * direction.dx + (to.y - from.y) * direction.dy + (to.z - from.z) * direction.dz
}

proof fn shown_at(view: View, square: Spot, point: Point) {
  require view.frame.has_square(square), view.pose.puts(square, point)
  claim view.shows(point)
}

// Whether the point is this many squares straight in from a spot of the view.
spec fn View.looks_at(self, spot: Spot, inset: Int, point: Point) -> Bool {
  opaque

  out = @pose.facing()
  @pose.coordinates(spot)
    == (point.x + 2 * inset * out.dx, point.y + 2 * inset * out.dy, point.z + 2 * inset * out.dz)
}

spec fn View.is_at_inset(self, point: Point, inset: Int) -> Bool {
  any spot: Spot { @looks_at(spot, inset, point) }
}

// Whether the point is a whole number of squares further in than the view.
spec fn View.is_whole_depth(self, point: Point) -> Bool {
  (@pose.origin.reach(@pose.facing()) - point.reach(@pose.facing())) % 2 == 0
}

// The spot of the view that looks straight at a point, and how many squares further in that is.
pub fn View.locate(self, point: Point) -> (Spot, Int) {
  claim if @is_whole_depth(point) {
    every spot: Spot, inset: Int { @looks_at(spot, inset, point) == (result == (spot, inset)) }
  }

  Pose { origin, across, down } = @pose
  spot = Spot { x: origin.distance_to(point, across), y: origin.distance_to(point, down) }
  (spot, point.distance_to(origin, @pose.facing()) / 2)
}

spec fn is_view_of(carton: Carton, side: Side, view: View) -> Bool {
  opaque

  view == View.of(if side == :top { carton.body.box } else { carton.bounds }, side)
}

// A wall is seen at its full height, with any headers, and the top is the body's. Each view lies
// where its side would be without steps.
pub fn view_of(carton: Carton, side: Side) -> View {
  claim is_view_of(carton, side, result)
  claim every point: Point {
    (result.shows(point) and carton.body.box.has(point)) == carton.body.box.has_on_side(side, point)
  }

  View.of(if side == :top { carton.body.box } else { carton.bounds }, side)
}

// Whether a square of this side has no card on it, and isn't meant to be open.
pub fn is_missing(carton: Carton, side: Side, point: Point) -> Bool {
  not carton.pattern.drawing.open_sides.has(side)
    and not carton.covered.has(point)
    and not carton.opened.has(point)
}

// Uncovered squares that hang together in one plane, as spots in their side's view.
pub data Area {
  side: Side,
  view: View,
  inset: Int,  // How many squares further in than the view they are.
  squares: List<Spot>,
  is_whole_side: Bool,
}

// Whether this is a square of the body's side that has no card on it, and isn't meant to be open.
spec fn is_hole(carton: Carton, side: Side, point: Point) -> Bool {
  carton.body.has_on_side(side, point)
    and not carton.covered.has(point)
    and not carton.opened.has(point)
    and not carton.pattern.drawing.open_sides.has(side)
}

spec fn Area.has(self, point: Point) -> Bool {
  any square in @squares { @view.looks_at(square, @inset, point) }
}

spec fn is_listed(areas: [Area], side: Side, point: Point) -> Bool {
  any area in areas { area.side == side and area.has(point) }
}

// Whether the area is all of one hole, with each square once, as it's seen in its side's view.
spec fn is_one_hole(carton: Carton, area: Area) -> Bool {
  opaque

  is_view_of(carton, area.side, area.view)
    and hangs_together(area.squares, _ => false)
    and has_no_repeats(area.squares)
    and (every square in area.squares {
      every edge: Spot, other: Spot, point: Point {
        if edge.is_between(square, other)
            and area.view.looks_at(other, area.inset, point)
            and is_hole(carton, area.side, point) {
          area.squares.has(other)
        }
      }
    })
    and area.is_whole_side == is_all_of_side(carton, area.side, area.view, area.inset, area.squares)
}

spec fn is_all_of_side(
  carton: Carton,
  side: Side,
  view: View,
  inset: Int,
  squares: [Spot],
) -> Bool {
  opaque

  every point: Point {
    if carton.body.has_on_side(side, point) {
      any square in squares { view.looks_at(square, inset, point) }
    }
  }
}

pub spec fn lists_holes(carton: Carton, areas: [Area]) -> Bool {
  (every area in areas { is_one_hole(carton, area) }) and every side: Side, point: Point {
    is_listed(areas, side, point) == is_hole(carton, side, point)
  }
}

pub fn uncovered_areas(carton: Carton) -> List<Area> {
  claim lists_holes(carton, result)

  Side.all.flat_map(side => uncovered_on(carton, side))
}

// Those that are set in least come first, and ties are in reading order.
fn uncovered_on(carton: Carton, side: Side) -> List<Area> {
  claim every area in result { area.side == side and is_one_hole(carton, area) }
  claim every point: Point {
    is_listed(result, side, point) == is_hole(carton, side, point)
  }

  view = view_of(carton, side)
  surface = carton.body.squares_on(side)
  prove view.pose.facing() == side and view.pose.origin.reach(side) % 2 == 0

  planes = holes_by_inset(carton, side, view, surface)
  insets = planes.keys().sorted()
  var areas = List<Area>()
  for done, inset in insets {
    invariant every point: Point {
      is_listed(areas, side, point)
        == (is_hole(carton, side, point)
          and any earlier in insets[..done] { view.is_at_inset(point, earlier) })
    }

    holes = planes.get(inset) else panic("it's one of the keys")
    is_bare = is_bare_at(carton, side, view, surface, inset)
    areas.append(areas_in_plane(carton, side, view, inset, holes, is_bare))
  }

  areas
}

fn holes_by_inset(
  carton: Carton,
  side: Side,
  view: View,
  surface: [Point],
) -> Map<Int, List<Spot>> {
  proved require every point: Point { surface.has(point) == carton.body.has_on_side(side, point) }
  proved require every point in surface { view.is_whole_depth(point) }
  claim every inset: Int, spot: Spot {
    (result.get(inset) is some(holes) and holes.has(spot))
      == has_hole(carton, side, view, spot, inset)
  }

  claim every point in surface {
    if is_hole(carton, side, point) {
      any inset, _ in result { view.is_at_inset(point, inset) }
    }
  }

  var planes = Map<Int, List<Spot>>()
  for done, point in surface {
    invariant every inset: Int, spot: Spot {
      (planes.get(inset) is some(holes) and holes.has(spot)) == any earlier in surface[..done] {
        view.looks_at(spot, inset, earlier) and is_hole(carton, side, earlier)
      }
    }

    invariant every earlier in surface[..done] {
      if is_hole(carton, side, earlier) {
        any inset: Int { planes.has(inset) and view.is_at_inset(earlier, inset) }
      }
    }

    if not is_missing(carton, side, point) { continue }

    (spot, inset) = view.locate(point)
    planes.get_or_insert(inset, []).push(spot)
  }

  planes
}

fn is_bare_at(carton: Carton, side: Side, view: View, surface: [Point], inset: Int) -> Bool {
  proved require every point: Point { surface.has(point) == carton.body.has_on_side(side, point) }
  proved require every point in surface { view.is_whole_depth(point) }
  claim result == is_bare_plane(carton, side, view, inset)

  for done, point in surface {
    invariant every earlier in surface[..done] {
      is_hole(carton, side, earlier) and view.is_at_inset(earlier, inset)
    }

    if not is_missing(carton, side, point) or view.locate(point).1 != inset { return false }
  }

  true
}

// `is_bare` says whether these holes are all of the side.
fn areas_in_plane(
  carton: Carton,
  side: Side,
  view: View,
  inset: Int,
  holes: [Spot],
  is_bare: Bool,
) -> List<Area> {
  proved require is_view_of(carton, side, view)
  proved require every spot: Spot { holes.has(spot) == has_hole(carton, side, view, spot, inset) }
  proved require is_bare == is_bare_plane(carton, side, view, inset)
  claim every area in result { area.side == side and is_one_hole(carton, area) }
  claim every point: Point {
    is_listed(result, side, point)
      == (is_hole(carton, side, point) and view.is_at_inset(point, inset))
  }

  groups = connected(holes.sorted_by(hole => (hole.y, hole.x)), _ => false)
  prove are_holes_in_plane(carton, side, view, inset, groups)

  is_whole_side = is_bare and groups.size == 1
  prove every at, group in groups {
    is_whole_side == is_all_of_side(carton, side, view, inset, group)
  } by {
    only_one_is_whole(carton, side, view, inset, groups, at)
  }

  prove every spot: Spot, point: Point, there: Point {
    if view.looks_at(spot, inset, point) and view.looks_at(spot, inset, there) { point == there }
  }

  groups.map(squares => Area { side, view, inset, squares, is_whole_side })
}
