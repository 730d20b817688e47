// The shape that the card has to cover: a box, less the air above its steps.
import ./flat { Rectangle, Spot, is_middle }
import ./space { Bounds, Point, Side }
import ./steps { Step }

pub type Body {
  pub readonly box: Bounds,  // What it would be with no steps.
  pub readonly steps: List<Step>,
  tops: List<List<Int>>,  // Its top over each square of its bottom, in rows from the front.
}
  claim @box.low.x < @box.high.x and @box.low.y < @box.high.y
  claim every step in @steps { @box.low.z < step.tread.low.z <= @box.high.z }
  claim are_tops(@box, @steps, @tops)

// Whether the step is straight above or below the square with this middle.
spec fn spans(step: Step, x: Int, y: Int) -> Bool {
  step.tread.low.x < x < step.tread.high.x and step.tread.low.y < y < step.tread.high.y
}

// Whether it's the lowest of the box's top and the steps that span this square.
spec fn is_top(box: Bounds, steps: [Step], x: Int, y: Int, top: Int) -> Bool {
  top <= box.high.z
    and (every step in steps {
      if spans(step, x, y) { top <= step.tread.low.z }
    })
    and (top == box.high.z or any step in steps { spans(step, x, y) and top == step.tread.low.z })
}

spec fn are_tops(box: Bounds, steps: [Step], tops: [List<Int>]) -> Bool {
  every row, along in tops {
    every column, top in along {
      is_top(box, steps, box.low.x + 2 * column + 1, box.low.y + 2 * row + 1, top)
    }
  }
}

pub fn Body.new(box: Bounds, take steps: List<Step>) -> Body {
  require box.low.x < box.high.x, box.low.y < box.high.y  // A base lies flat.
  require steps.all(step => box.low.z < step.tread.low.z <= box.high.z)
  claim result.box == box and result.steps == old steps

  var tops = List.filled(box.length(:back), List.filled(box.length(:right), box.high.z))
  for done, step in steps {
    invariant are_tops(box, steps[..done], tops)

    lower_tops(edit tops, box, step)
  }

  Body { box, steps, tops }
}

// Whether the tops that the step spans are lowered to it as far as this square, and no others are.
spec fn are_lowered(
  before: [List<Int>],
  after: [List<Int>],
  box: Bounds,
  step: Step,
  end: (Int, Int),
) -> Bool {
  after.size == before.size and every row in 0..before.size {
    after[row].size == before[row].size and every column in 0..before[row].size {
      is_reached = row < end.0 or (row == end.0 and column < end.1)
      after[row][column]
        == if is_reached and spans(step, box.low.x + 2 * column + 1, box.low.y + 2 * row + 1) {
          min(before[row][column], step.tread.low.z)
        } else {
          before[row][column]
        }
    }
  }
}

fn lower_tops(edit tops: List<List<Int>>, box: Bounds, step: Step) {
  claim are_lowered(old tops, tops, box, step, (tops.size, 0))

  Bounds { low, high } = step.tread
  for row in (low.y - box.low.y) / 2..(high.y - box.low.y) / 2 {
    for column in (low.x - box.low.x) / 2..(high.x - box.low.x) / 2 {
      invariant are_lowered(old tops, tops, box, step, (row, column))

      tops[row][column] = min(tops[row][column], low.z)
    }
  }
}

// Whether the cube with this middle is in the box, and not straight above a step.
spec fn Body.has_cube(self, x: Int, y: Int, z: Int) -> Bool {
  is_middle(@box.low.x, x, @box.high.x)
    and is_middle(@box.low.y, y, @box.high.y)
    and is_middle(@box.low.z, z, @box.high.z)
    and not any step in @steps { spans(step, x, y) and z > step.tread.low.z }
}

// Whether the point is the middle of a square with the body behind it, and air on this side of it.
// A body with no height has no cubes, but it still has a top and a bottom.
pub spec fn Body.has_on_side(self, side: Side, point: Point) -> Bool {
  opaque

  if @box.low.z == @box.high.z { return @box.has_on_side(side, point) }

  @has_cube(point.x - side.dx, point.y - side.dy, point.z - side.dz)
    and not @has_cube(point.x + side.dx, point.y + side.dy, point.z + side.dz)
}

// With no steps, its sides are just the box's.
pub proof fn is_box_without_steps(body: Body, side: Side, point: Point) {
  require body.steps.size == 0
  claim body.has_on_side(side, point) == body.box.has_on_side(side, point)
}

// Its bottom, as it would be drawn with x across and y down.
fn Body.footprint(self) -> Rectangle {
  Rectangle {
    low: Spot { x: @box.low.x, y: @box.low.y },
    high: Spot { x: @box.high.x, y: @box.high.y },
  }
}

// How high it reaches over a square. Beyond the box, that's no higher than its bottom.
fn Body.top_over(self, x: Int, y: Int) -> Int {
  proved require x % 2 != 0 and y % 2 != 0
  claim result % 2 == 0 and @box.low.z <= result <= @box.high.z
  claim every z: Int { @has_cube(x, y, z) == is_middle(@box.low.z, z, result) }
  claim (result > @box.low.z)
    == (@box.low.z < @box.high.z and @box.low.x < x < @box.high.x and @box.low.y < y < @box.high.y)

  if not (@box.low.x < x < @box.high.x and @box.low.y < y < @box.high.y) { return @box.low.z }
  @tops[(y - @box.low.y) / 2][(x - @box.low.x) / 2]
}

// The middles of the squares that make up a side.
pub fn Body.squares_on(self, side: Side) -> List<Point> {
  claim every point: Point { result.has(point) == @has_on_side(side, point) }
  claim every point in result { point.reach(side) % 2 == 0 }

  footprint = @footprint().squares()
  prove every point: Point {
    if @has_on_side(side, point) {
      footprint.has(Spot { x: point.x - side.dx, y: point.y - side.dy })
    }
  }

  var squares = List<Point>()
  for done, square in footprint {
    invariant every point: Point {
      squares.has(point)
        == (@has_on_side(side, point) and any earlier in footprint[..done] {
          point.x == earlier.x + side.dx and point.y == earlier.y + side.dy
        })
    }

    squares.append(@squares_over(square.x, square.y, side))
  }

  squares
}

// A stack of cubes has a wall wherever it's higher than the next one.
fn Body.squares_over(self, x: Int, y: Int, side: Side) -> List<Point> {
  proved require is_middle(@box.low.x, x, @box.high.x) and is_middle(@box.low.y, y, @box.high.y)
  claim every point: Point {
    result.has(point)
      == (@has_on_side(side, point) and point.x == x + side.dx and point.y == y + side.dy)
  }

  top = @top_over(x, y)
  if side is :top { return [Point { x, y, z: top }] }
  if side is :bottom { return [Point { x, y, z: @box.low.z }] }

  foot = @top_over(x + 2 * side.dx, y + 2 * side.dy)
  var wall = List<Point>()
  for level in foot / 2..top / 2 {
    invariant every point: Point {
      wall.has(point)
        == (point.x == x + side.dx
          and point.y == y + side.dy
          and is_middle(foot, point.z, 2 * level))
    }

    wall.push(Point { x: x + side.dx, y: y + side.dy, z: 2 * level + 1 })
  }

  wall
}

// Whether the point is the middle of a square of any of its sides.
pub fn Body.has_on_surface(self, point: Point) -> Bool {
  claim result == any side: Side { @has_on_side(side, point) }

  // Going by cubes would miss the top and the bottom of a body with no height, which has none. Such
  // a body has no steps, and any body without steps is just its box, which is also quicker to ask.
  if @steps.is_empty() { return @box.has_on_surface(point) }

  Side.all.any(side => @holds(point.moved(side, -1)) and not @holds(point.moved(side, 1)))
}

fn Body.holds(self, cube: Point) -> Bool {
  claim result == @has_cube(cube.x, cube.y, cube.z)

  cube.x % 2 != 0
    and cube.y % 2 != 0
    and cube.z % 2 != 0
    and @box.low.z < cube.z < @top_over(cube.x, cube.y)
}
