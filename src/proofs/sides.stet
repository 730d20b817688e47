// Why an area is all of its side just when it's the only one in a plane that's all of that side.
part of sides

// Whether there's a hole in the side, this many squares straight in from a spot of its view.
spec fn has_hole(carton: Carton, side: Side, view: View, spot: Spot, inset: Int) -> Bool {
  any point: Point {
    view.looks_at(spot, inset, point) and is_hole(carton, side, point)
  }
}

spec fn are_holes_in_plane(
  carton: Carton,
  side: Side,
  view: View,
  inset: Int,
  groups: [List<Spot>],
) -> Bool {
  every spot: Spot {
    (any group in groups { group.has(spot) }) == has_hole(carton, side, view, spot, inset)
  }
}

// Whether all of the side is uncovered, and at this inset.
spec fn has_only_holes_at(carton: Carton, side: Side, view: View, inset: Int) -> Bool {
  opaque

  every point: Point {
    if carton.body.has_on_side(side, point) {
      is_hole(carton, side, point) and view.is_at_inset(point, inset)
    }
  }
}

// If there are several groups, each lacks a hole that another has.
proof fn only_one_is_whole(
  carton: Carton,
  side: Side,
  view: View,
  inset: Int,
  groups: [List<Spot>],
  at: Int,
) {
  require 0 <= at < groups.size, are_apart(groups), every group in groups { group.size > 0 }
  require are_holes_in_plane(carton, side, view, inset, groups)
  claim fills_side(carton, side, view, inset, groups[at])
    == (has_only_holes_at(carton, side, view, inset) and groups.size == 1)

  prove every spot: Spot, other: Spot, point: Point, there: Point {
    if view.looks_at(spot, inset, point) and view.looks_at(other, inset, there) {
      (spot == other) == (point == there)
    }
  }

  if groups.size > 1 {
    other = groups[if at == 0 { 1 } else { 0 }][0]
    prove has_hole(carton, side, view, other, inset) and not groups[at].has(other)
  } else {
    prove every spot: Spot {
      groups[at].has(spot) == has_hole(carton, side, view, spot, inset)
    }
  }
}
