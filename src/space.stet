// Geometry in three dimensions: where a flat panel can be put, and what a fold does to it.
import ./flat { Heading, Rectangle, Spot, is_middle }

// A place in space, in half squares as on the sheet, with x to the right, y to the back and z up.
// Two panels touch on a square, or along an edge, just when they put its middle at the same point.
pub data Point { x: Int, y: Int, z: Int }

// A side of the carton, and the direction in which it faces.
pub table Side | dx: Int | dy: Int | dz: Int {
  front        | 0       | -1      | 0
  right        | 1       | 0       | 0
  back         | 0       | 1       | 0
  left         | -1      | 0       | 0
  top          | 0       | 0       | 1
  bottom       | 0       | 0       | -1
}

pub table opposite(side: Side) -> Side {
  :front  => :back
  :right  => :left
  :back   => :front
  :left   => :right
  :top    => :bottom
  :bottom => :top
}

pub fn is_right_angle(a: Side, b: Side) -> Bool { a != b and a != opposite(b) }

pub fn Point.moved(self, side: Side, distance: Int) -> Point {
  Point { x: @x + side.dx * distance, y: @y + side.dy * distance, z: @z + side.dz * distance }
}

// How far the other point is beyond this one in a direction.
pub fn Point.distance_to(self, other: Point, direction: Side) -> Int {
  (other.x - @x) * direction.dx + (other.y - @y) * direction.dy + (other.z - @z) * direction.dz
}

// Whether the other point is straight ahead or behind, for someone here who looks that way.
pub spec fn Point.is_in_line(self, direction: Side, other: Point) -> Bool {
  match direction {
    :left | :right => @y == other.y and @z == other.z
    :front | :back => @x == other.x and @z == other.z
    :top | :bottom => @x == other.x and @y == other.y
  }
}

// Where the sheet lies in space, for one panel.
pub data Pose {
  origin: Point,  // Where the spot (0, 0) goes.
  across: Side,   // Where the drawing's right points.
  down: Side,     // Where the drawing's down points.
} where is_right_angle(across, down)

// Where a spot goes, in arithmetic that can't overflow.
pub spec fn Pose.coordinates(self, spot: Spot) -> (Int, Int, Int) {
  (
    @origin.x + @across.dx * spot.x + @down.dx * spot.y,
    @origin.y + @across.dy * spot.x + @down.dy * spot.y,
    @origin.z + @across.dz * spot.x + @down.dz * spot.y,
  )
}

pub spec fn Pose.puts(self, spot: Spot, point: Point) -> Bool {
  @coordinates(spot) == (point.x, point.y, point.z)
}

pub fn Pose.place(self, spot: Spot) -> Point {
  claim @puts(spot, result)

  @origin.moved(@across, spot.x).moved(@down, spot.y)
}

spec fn squared(n: Int) -> Int { n * n }

spec fn squared_distance(p: Point, q: Point) -> Int {
  squared(p.x - q.x) + squared(p.y - q.y) + squared(p.z - q.z)
}

// Wherever a panel is put, any two spots on it are as far apart as they were drawn.
pub proof fn keeps_distances(pose: Pose, a: Spot, b: Spot) {
  claim squared_distance(pose.place(a), pose.place(b)) == squared(a.x - b.x) + squared(a.y - b.y)
}

pub fn Pose.toward(self, heading: Heading) -> Side {
  match heading {
    :up => opposite(@down)
    :right => @across
    :down => @down
    :left => opposite(@across)
  }
}

// The way that the printed face looks. It's the cross product of down and across.
pub fn Pose.facing(self) -> Side {
  claim is_right_angle(result, @across) and is_right_angle(result, @down)

  // Print that's read from the front faces the front, so nothing is mirrored. Folds from this pose
  // lead to all the others, and `is_hinged` says how each one turns the print.
  claim if @across == :right and @down == :bottom { result == :front }

  x = @down.dy * @across.dz - @down.dz * @across.dy
  y = @down.dz * @across.dx - @down.dx * @across.dz
  z = @down.dx * @across.dy - @down.dy * @across.dx
  if x != 0 {
    return if x > 0 { :right } else { :left }
  }

  if y != 0 {
    return if y > 0 { :back } else { :front }
  }

  if z > 0 { :top } else { :bottom }
}

pub fn Pose.is_wall(self) -> Bool {
  claim result == (@facing() is not :top | :bottom)

  @across.dz != 0 or @down.dz != 0
}

// Which way a fold bends: away from the printed side, or toward it, as a reverse fold does.
pub type Bend = away | toward

// Whether a panel at `far` hangs from one at `near` by a right-angle fold on this edge, bent that
// way. `heading` leads from the near panel to the far one.
pub spec fn is_hinged(near: Pose, far: Pose, edge: Spot, heading: Heading, bend: Bend) -> Bool {
  along: Heading = if heading is :up | :down { :right } else { :down }
  near.coordinates(edge) == far.coordinates(edge)
    and near.toward(along) == far.toward(along)
    and match bend {
      :away =>
        far.toward(heading) == opposite(near.facing()) and far.facing() == near.toward(heading)
      :toward =>
        far.toward(heading) == near.facing() and far.facing() == opposite(near.toward(heading))
    }
}

// The pose of the panel beyond a fold on this edge.
pub fn Pose.folded(self, edge: Spot, heading: Heading, bend: Bend) -> Pose {
  claim is_hinged(self, result, edge, heading, bend)

  onward = match bend {
    :away => opposite(@facing())
    :toward => @facing()
  }

  (across, down) = match heading {
    :up => (@across, opposite(onward))
    :right => (onward, @down)
    :down => (@across, onward)
    :left => (opposite(onward), @down)
  }

  Pose { origin: @place(edge).moved(across, -edge.x).moved(down, -edge.y), across, down }
}

// The space that a carton takes up, given by two of its corners.
pub data Bounds { low: Point, high: Point }
  where is_corner(low), is_corner(high), low.x <= high.x, low.y <= high.y, low.z <= high.z

fn is_corner(point: Point) -> Bool { point.x % 2 == 0 and point.y % 2 == 0 and point.z % 2 == 0 }

// How far a point is in a direction.
pub spec fn extent(point: (Int, Int, Int), direction: Side) -> Int {
  match direction {
    :front => -point.1
    :right => point.0
    :back => point.1
    :left => -point.0
    :top => point.2
    :bottom => -point.2
  }
}

pub spec fn Point.reach(self, direction: Side) -> Int { extent((@x, @y, @z), direction) }

// How far the box reaches in a direction.
pub spec fn Bounds.reach(self, direction: Side) -> Int {
  max(@low.reach(direction), @high.reach(direction))
}

// How far a square reaches in a direction. Its edges are half a square beyond its middle.
pub spec fn Pose.reach(self, square: Spot, direction: Side) -> Int {
  lies_along = not is_right_angle(direction, @across) or not is_right_angle(direction, @down)
  extent(@coordinates(square), direction) + if lies_along { 1 } else { 0 }
}

// Two opposite corners of the rectangle around a panel, which between them reach as far as it does.
pub fn Pose.far_corners(self, squares: [Spot]) -> (Point, Point) {
  proved require every square in squares { square.is_square() }
  claim every side: Side {
    every square in squares {
      @reach(square, side) <= max(result.0.reach(side), result.1.reach(side))
    }
  }

  claim every side: Side {
    any square in squares {
      @reach(square, side) == max(result.0.reach(side), result.1.reach(side))
    }
  }

  Rectangle { low, high } = Rectangle.around(squares)
  (@place(low), @place(high))
}

// The smallest box that holds the points, which are corners of squares.
pub fn Bounds.around(points: [Point]) -> Bounds {
  require not points.is_empty()
  claim every side: Side {
    (every point in points { point.reach(side) <= result.reach(side) })
      and any point in points { point.reach(side) == result.reach(side) }
  }

  var low = points[0], high = points[0]
  for point in points {
    low = Point { x: min(low.x, point.x), y: min(low.y, point.y), z: min(low.z, point.z) }
    high = Point { x: max(high.x, point.x), y: max(high.y, point.y), z: max(high.z, point.z) }
  }

  Bounds { low, high }
}

// How many squares long the box is in a direction.
pub fn Bounds.length(self, direction: Side) -> Int {
  claim 2 * result == @reach(direction) + @reach(opposite(direction))

  halves = match direction {
    :left | :right => @high.x - @low.x
    :front | :back => @high.y - @low.y
    :top | :bottom => @high.z - @low.z
  }

  halves / 2
}

// The corner where three of its sides meet.
pub fn Bounds.corner(self, a: Side, b: Side, c: Side) -> Point {
  Point {
    x: if a.dx + b.dx + c.dx > 0 { @high.x } else { @low.x },
    y: if a.dy + b.dy + c.dy > 0 { @high.y } else { @low.y },
    z: if a.dz + b.dz + c.dz > 0 { @high.z } else { @low.z },
  }
}

// Whether the point is the middle of one of the squares that make up a side of the box.
pub spec fn Bounds.has_on_side(self, side: Side, point: Point) -> Bool {
  in_x = is_middle(@low.x, point.x, @high.x)
  in_y = is_middle(@low.y, point.y, @high.y)
  in_z = is_middle(@low.z, point.z, @high.z)
  match side {
    :front => point.y == @low.y and in_x and in_z
    :right => point.x == @high.x and in_y and in_z
    :back => point.y == @high.y and in_x and in_z
    :left => point.x == @low.x and in_y and in_z
    :top => point.z == @high.z and in_x and in_y
    :bottom => point.z == @low.z and in_x and in_y
  }
}

// Whether the point is in the box or on it.
pub fn Bounds.has(self, point: Point) -> Bool {
  @low.x <= point.x <= @high.x and @low.y <= point.y <= @high.y and @low.z <= point.z <= @high.z
}

// Whether the point is the middle of a square of any of the box's sides.
pub fn Bounds.has_on_surface(self, point: Point) -> Bool {
  claim result == any side: Side { @has_on_side(side, point) }

  axes = [(@low.x, point.x, @high.x), (@low.y, point.y, @high.y), (@low.z, point.z, @high.z)]
  @has(point)
    and axes.any(((low, at, high)) => at == low or at == high)
    and axes.count(((_, at, _)) => at % 2 != 0) == 2
}
