// Looks at each side of the carton from outside, and finds what isn't covered.
import ./carton { Carton }
import ./flat { Rectangle, Spot, connected }
import ./space { Bounds, Point, Pose, Side, opposite }

// A side, laid out as a flat picture with the spot (0, 0) at its upper left.
pub data View { pose: Pose, frame: Rectangle }

// Walls are seen upright, and the top and bottom as they look when the front is tipped.
table view_axes(side: Side) -> (Side, Side) {
  :front  => (:right, :bottom)
  :right  => (:back, :bottom)
  :back   => (:left, :bottom)
  :left   => (:front, :bottom)
  :top    => (:right, :front)
  :bottom => (:right, :back)
}

pub fn View.of(bounds: Bounds, side: Side) -> View {
  (across, down) = view_axes(side)
  origin = bounds.corner(side, opposite(across), opposite(down))
  far_corner = Spot { x: 2 * bounds.length(across), y: 2 * bounds.length(down) }
  View {
    pose: Pose { origin, across, down },
    frame: Rectangle { low: Spot { x: 0, y: 0 }, high: far_corner },
  }
}

pub type Cover = card | opening | missing

pub fn cover(carton: Carton, side: Side, point: Point) -> Cover {
  if carton.covered.has(point) { return :card }
  if carton.pattern.drawing.open_sides.has(side) { :opening } else { :missing }
}

// Uncovered squares that hang together, as spots in their side's view.
pub data Area { side: Side, view: View, squares: List<Spot> }

pub fn uncovered_areas(carton: Carton) -> List<Area> {
  Side.all.flat_map(side => uncovered_on(carton, side))
}

fn uncovered_on(carton: Carton, side: Side) -> List<Area> {
  view = View.of(carton.bounds, side)
  missing =
    view.frame.squares().filter(square => cover(carton, side, view.pose.place(square)) == :missing)
  connected(missing, _ => false).map(squares => Area { side, view, squares })
}
