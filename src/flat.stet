// Geometry on the flat sheet.

// A place on the sheet, in half squares, with x to the right and y downward. Counting halves gives
// every part of the grid a whole-number name: a corner has two even coordinates, the middle of a
// square has two odd ones, and the middle of a square's edge has one of each.
pub data Spot { x: Int, y: Int }

// A direction on the sheet.
pub table Heading | dx: Int | dy: Int | arrow: Str {
  up              | 0       | -1      | "^"
  right           | 1       | 0       | ">"
  down            | 0       | 1       | "v"
  left            | -1      | 0       | "<"
}

pub table reversed(heading: Heading) -> Heading {
  :up    => :down
  :right => :left
  :down  => :up
  :left  => :right
}

// Moves half a square: from a square or a corner to one of its edges, or on from that edge.
pub fn Spot.step(self, heading: Heading) -> Spot { Spot { x: @x + heading.dx, y: @y + heading.dy } }

// Whether `step` leads there, in arithmetic that can't overflow.
pub spec fn Spot.steps_to(self, heading: Heading, there: Spot) -> Bool {
  there.x == @x + heading.dx and there.y == @y + heading.dy
}

// Whether two squares lie on the two sides of this edge.
pub spec fn Spot.is_between(self, one: Spot, other: Spot) -> Bool {
  @is_edge_of(one) and 2 * @x == one.x + other.x and 2 * @y == one.y + other.y
}

// Whether this is one of a square's four edges.
pub spec fn Spot.is_edge_of(self, square: Spot) -> Bool {
  (square.x - @x).abs() + (square.y - @y).abs() == 1
}

// Moves a whole square.
pub fn Spot.next(self, heading: Heading) -> Spot { @step(heading).step(heading) }

// Whether an edge runs from left to right.
pub fn Spot.is_level_edge(self) -> Bool { @y % 2 == 0 }

// The corners at the two ends of an edge.
pub fn Spot.ends(self) -> [Spot; 2] {
  if @is_level_edge() { [@step(:left), @step(:right)] } else { [@step(:up), @step(:down)] }
}

// The squares on the two sides of an edge, with the upper or left one first.
pub fn Spot.squares_beside(self) -> [Spot; 2] {
  if @is_level_edge() { [@step(:up), @step(:down)] } else { [@step(:left), @step(:right)] }
}

// A rectangle of whole squares, given by two of its corners.
pub data Rectangle { low: Spot, high: Spot }

pub spec fn Spot.is_corner(self) -> Bool { @x % 2 == 0 and @y % 2 == 0 }
pub spec fn Spot.is_square(self) -> Bool { @x % 2 != 0 and @y % 2 != 0 }

// Whether it holds the spots, and none of its sides is more than half a square from them.
pub spec fn Rectangle.fits(self, spots: [Spot]) -> Bool {
  @low.is_corner()
    and @high.is_corner()
    and (every spot in spots { @low.x <= spot.x <= @high.x and @low.y <= spot.y <= @high.y })
    and (any spot in spots { spot.x <= @low.x + 1 })
    and (any spot in spots { spot.y <= @low.y + 1 })
    and (any spot in spots { spot.x >= @high.x - 1 })
    and (any spot in spots { spot.y >= @high.y - 1 })
}

// The smallest rectangle that holds the spots.
pub fn Rectangle.around(spots: [Spot]) -> Rectangle {
  require not spots.is_empty()
  claim result.fits(spots)

  var low = spots[0], high = spots[0]
  for spot in spots {
    low = Spot { x: min(low.x, spot.x), y: min(low.y, spot.y) }
    high = Spot { x: max(high.x, spot.x), y: max(high.y, spot.y) }
  }

  Rectangle {
    low: Spot { x: low.x - low.x.floor_mod(2), y: low.y - low.y.floor_mod(2) },
    high: Spot { x: high.x + high.x.floor_mod(2), y: high.y + high.y.floor_mod(2) },
  }
}

pub fn Rectangle.width(self) -> Int { (@high.x - @low.x) / 2 }
pub fn Rectangle.height(self) -> Int { (@high.y - @low.y) / 2 }

// Whether the spot is the middle of one of its squares.
pub spec fn Rectangle.has_square(self, spot: Spot) -> Bool {
  is_middle(@low.x, spot.x, @high.x) and is_middle(@low.y, spot.y, @high.y)
}

// Whether a coordinate is at the middle of one of the squares between two others.
pub spec fn is_middle(low: Int, at: Int, high: Int) -> Bool {
  low < at < high and (at - low) % 2 == 1
}

// Its squares, in reading order.
pub fn Rectangle.squares(self) -> List<Spot> {
  claim every spot: Spot { result.has(spot) == @has_square(spot) }
  claim if result.first() is some(first) { first.x == @low.x + 1 and first.y == @low.y + 1 }

  var squares = List<Spot>()
  for row in 0..@height() {
    for column in 0..@width() {
      invariant squares.size > 0 or @width() <= 0 or (row == 0 and column == 0)

      invariant every spot: Spot {
        squares.has(spot)
          == (@has_square(spot)
            and (spot.y < @low.y + 2 * row
              or (spot.y == @low.y + 2 * row + 1 and spot.x < @low.x + 2 * column)))
      }

      squares.push(Spot { x: @low.x + 2 * column + 1, y: @low.y + 2 * row + 1 })
    }
  }

  squares
}

// Whether each square but the first is next to an earlier one, with no barrier between them.
pub spec fn hangs_together(group: [Spot], is_barrier: fn(Spot) -> Bool) -> Bool {
  group.size > 0 and every at in 1..group.size {
    any earlier in 0..at {
      any edge: Spot {
        edge.is_between(group[earlier], group[at]) and not is_barrier(edge)
      }
    }
  }
}

// Whether there's a barrier wherever one of the group's squares is next to one that it lacks.
pub spec fn is_fenced(group: [Spot], squares: [Spot], is_barrier: fn(Spot) -> Bool) -> Bool {
  every square in group {
    every edge: Spot, other: Spot {
      if edge.is_between(square, other) and squares.has(other) and not is_barrier(edge) {
        group.has(other)
      }
    }
  }
}

pub spec fn has_no_repeats(squares: [Spot]) -> Bool {
  every at in 0..squares.size {
    every earlier in 0..at { squares[earlier] != squares[at] }
  }
}

// Whether no square is in two of the groups.
pub spec fn are_apart(groups: [List<Spot>]) -> Bool {
  every at in 0..groups.size {
    every earlier in 0..at {
      every square in groups[at] { not groups[earlier].has(square) }
    }
  }
}

// Splits squares into the groups that hang together by edges which aren't barriers. Each group
// begins with the square of it that came first, and the groups are in that order too.
pub fn connected(squares: [Spot], is_barrier: fn(Spot) -> Bool) -> List<List<Spot>> {
  claim every square in squares {
    any group in result { group.has(square) }
  }

  claim every group in result {
    every square in group { squares.has(square) }
  }

  claim every group in result {
    hangs_together(group, is_barrier)
      and is_fenced(group, squares, is_barrier)
      and has_no_repeats(group)
  }

  claim are_apart(result)
  claim if squares.size > 0 { result.size > 0 and result[0].has(squares[0]) }

  wanted = Set.of(squares)
  var groups = List<List<Spot>>(), seen = Set<Spot>()
  for first in squares {
    invariant every square: Spot {
      seen.has(square) == any group in groups { group.has(square) }
    }

    invariant every group in groups {
      hangs_together(group, is_barrier)
        and is_fenced(group, squares, is_barrier)
        and has_no_repeats(group)
    }

    if seen.has(first) { continue }

    group = spread(first, wanted, edit seen, is_barrier)

    // It can't lead into an earlier group, since that would have led into it.
    prove every square in group {
      every edge: Spot, other: Spot {
        if edge.is_between(square, other) and squares.has(other) and not is_barrier(edge) {
          edge.is_between(other, square) and group.has(other)
        }
      }
    }

    groups.push(group)
  }

  groups
}

// Whether each wanted square that this one leads to has been seen.
spec fn is_explored(
  square: Spot,
  wanted: Set<Spot>,
  seen: Set<Spot>,
  is_barrier: fn(Spot) -> Bool,
) -> Bool {
  every edge: Spot, other: Spot {
    if edge.is_between(square, other) and wanted.has(other) and not is_barrier(edge) {
      seen.has(other)
    }
  }
}

// Returns `first` and the wanted squares that it leads to, and marks them as seen.
fn spread(
  first: Spot,
  wanted: Set<Spot>,
  edit seen: Set<Spot>,
  is_barrier: fn(Spot) -> Bool,
) -> List<Spot> {
  proved require not seen.has(first)
  claim result.has(first) and hangs_together(result, is_barrier) and has_no_repeats(result)
  claim every square in result { square == first or wanted.has(square) }
  claim every square in result {
    not (old seen).has(square) and is_explored(square, wanted, seen, is_barrier)
  }

  claim every square: Spot {
    seen.has(square) == ((old seen).has(square) or result.has(square))
  }

  var group: List<Spot> = [first], done = 0
  seen.add(first)
  while done < group.size {
    invariant every spot: Spot { seen.has(spot) == ((old seen).has(spot) or group.has(spot)) }
    invariant every spot in group { not (old seen).has(spot) }
    invariant every at in 0..done { is_explored(group[at], wanted, seen, is_barrier) }

    square = group[done]
    for turn, heading in Heading.all {
      invariant every spot: Spot { seen.has(spot) == ((old seen).has(spot) or group.has(spot)) }
      invariant hangs_together(group, is_barrier) and has_no_repeats(group)
      invariant done < group.size and group[done] == square
      invariant every at in 0..done { is_explored(group[at], wanted, seen, is_barrier) }
      invariant every tried in Heading.all[..turn] {
        every edge: Spot, other: Spot {
          if square.steps_to(tried, edge)
              and edge.steps_to(tried, other)
              and wanted.has(other)
              and not is_barrier(edge) {
            seen.has(other)
          }
        }
      }

      next = square.next(heading)
      if wanted.has(next) and not seen.has(next) and not is_barrier(square.step(heading)) {
        seen.add(next)
        group.push(next)
      }
    }

    done += 1
  }

  group
}
