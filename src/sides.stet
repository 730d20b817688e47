// Finds the holes in each side of the body.
part proofs/sides

import ./carton { Carton }
import ./flat { Spot, are_apart, connected, hangs_together, has_no_repeats }
import ./space { Point, Side }
import ./views { View, is_view_of, view_of }

// Uncovered squares that hang together in one plane, as spots in their side's view.
pub data Area {
  side: Side,
  view: View,
  inset: Int,  // How many squares further in than the view they are.
  squares: List<Spot>,
  is_whole_side: Bool,
}

// Whether this is a square of the body's side that has no card on it, and isn't meant to be open.
spec fn is_hole(carton: Carton, side: Side, point: Point) -> Bool {
  carton.body.has_on_side(side, point)
    and not carton.covered.has(point)
    and not carton.opened.has(point)
    and not carton.pattern.drawing.open_sides.has(side)
}

spec fn Area.has(self, point: Point) -> Bool {
  any square in @squares { @view.looks_at(square, @inset, point) }
}

spec fn is_listed(areas: [Area], side: Side, point: Point) -> Bool {
  any area in areas { area.side == side and area.has(point) }
}

// Whether the area is all of one hole, with each square once, as it's seen in its side's view.
spec fn is_one_hole(carton: Carton, area: Area) -> Bool {
  opaque

  is_view_of(carton, area.side, area.view)
    and hangs_together(area.squares, _ => false)
    and has_no_repeats(area.squares)
    and (every square in area.squares {
      every edge: Spot, other: Spot, point: Point {
        if edge.is_between(square, other)
            and area.view.looks_at(other, area.inset, point)
            and is_hole(carton, area.side, point) {
          area.squares.has(other)
        }
      }
    })
    and area.is_whole_side == fills_side(carton, area.side, area.view, area.inset, area.squares)
}

// Whether these squares of the view, at this inset, take up all of the side.
spec fn fills_side(carton: Carton, side: Side, view: View, inset: Int, squares: [Spot]) -> Bool {
  opaque

  every point: Point {
    if carton.body.has_on_side(side, point) {
      any square in squares { view.looks_at(square, inset, point) }
    }
  }
}

pub spec fn lists_holes(carton: Carton, areas: [Area]) -> Bool {
  (every area in areas { is_one_hole(carton, area) }) and every side: Side, point: Point {
    is_listed(areas, side, point) == is_hole(carton, side, point)
  }
}

pub fn uncovered_areas(carton: Carton) -> List<Area> {
  claim lists_holes(carton, result)

  Side.all.flat_map(side => uncovered_on(carton, side))
}

// Those that are set in least come first, and ties are in reading order.
fn uncovered_on(carton: Carton, side: Side) -> List<Area> {
  claim every area in result { area.side == side and is_one_hole(carton, area) }
  claim every point: Point {
    is_listed(result, side, point) == is_hole(carton, side, point)
  }

  view = view_of(carton, side)
  surface = carton.body.squares_on(side)
  prove view.pose.facing() == side and view.pose.origin.reach(side) % 2 == 0

  planes = holes_by_inset(carton, side, view, surface)
  insets = planes.keys().sorted()
  var areas = List<Area>()
  for done, inset in insets {
    invariant every point: Point {
      is_listed(areas, side, point)
        == (is_hole(carton, side, point)
          and any earlier in insets[..done] { view.is_at_inset(point, earlier) })
    }

    holes = planes.get(inset) else panic("it's one of the keys")
    areas.append(areas_in_plane(carton, side, view, surface, inset, holes))
  }

  areas
}

fn holes_by_inset(
  carton: Carton,
  side: Side,
  view: View,
  surface: [Point],
) -> Map<Int, List<Spot>> {
  proved require every point: Point { surface.has(point) == carton.body.has_on_side(side, point) }
  proved require every point in surface { view.has_whole_inset(point) }
  claim every inset: Int, spot: Spot {
    (result.get(inset) is some(holes) and holes.has(spot))
      == has_hole(carton, side, view, spot, inset)
  }

  claim every point in surface {
    if is_hole(carton, side, point) {
      any inset, _ in result { view.is_at_inset(point, inset) }
    }
  }

  var planes = Map<Int, List<Spot>>()
  for done, point in surface {
    invariant every inset: Int, spot: Spot {
      (planes.get(inset) is some(holes) and holes.has(spot)) == any earlier in surface[..done] {
        view.looks_at(spot, inset, earlier) and is_hole(carton, side, earlier)
      }
    }

    invariant every earlier in surface[..done] {
      if is_hole(carton, side, earlier) {
        any inset: Int { planes.has(inset) and view.is_at_inset(earlier, inset) }
      }
    }

    if not carton.is_missing(side, point) { continue }

    (spot, inset) = view.locate(point)
    planes.get_or_insert(inset, []).push(spot)
  }

  planes
}

fn areas_in_plane(
  carton: Carton,
  side: Side,
  view: View,
  surface: [Point],
  inset: Int,
  holes: [Spot],
) -> List<Area> {
  proved require is_view_of(carton, side, view)
  proved require every spot: Spot { holes.has(spot) == has_hole(carton, side, view, spot, inset) }
  proved require every point: Point { surface.has(point) == carton.body.has_on_side(side, point) }
  proved require every point in surface { view.has_whole_inset(point) }
  claim every area in result { area.side == side and is_one_hole(carton, area) }
  claim every point: Point {
    is_listed(result, side, point)
      == (is_hole(carton, side, point) and view.is_at_inset(point, inset))
  }

  groups = connected(holes.sorted_by(hole => (hole.y, hole.x)), _ => false)
  prove are_holes_in_plane(carton, side, view, inset, groups)

  is_whole_side = groups.size == 1 and all_missing_at(carton, side, view, surface, inset)
  prove every at, group in groups {
    is_whole_side == fills_side(carton, side, view, inset, group)
  } by {
    only_one_is_whole(carton, side, view, inset, groups, at)
  }

  prove every spot: Spot, point: Point, there: Point {
    if view.looks_at(spot, inset, point) and view.looks_at(spot, inset, there) { point == there }
  }

  groups.map(squares => Area { side, view, inset, squares, is_whole_side })
}

// Whether every square of the side is missing, and at this inset.
fn all_missing_at(carton: Carton, side: Side, view: View, surface: [Point], inset: Int) -> Bool {
  proved require every point: Point { surface.has(point) == carton.body.has_on_side(side, point) }
  proved require every point in surface { view.has_whole_inset(point) }
  claim result == has_only_holes_at(carton, side, view, inset)

  for done, point in surface {
    invariant every earlier in surface[..done] {
      is_hole(carton, side, earlier) and view.is_at_inset(earlier, inset)
    }

    if not carton.is_missing(side, point) or view.locate(point).1 != inset { return false }
  }

  true
}
