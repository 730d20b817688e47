// Geometry on the flat sheet.

// A place on the sheet, in half squares, with x to the right and y downward. Counting halves gives
// every part of the grid a whole-number name: a corner has two even coordinates, the middle of a
// square has two odd ones, and the middle of a square's edge has one of each.
pub data Spot { x: Int, y: Int }

// A direction on the sheet.
pub table Heading | dx: Int | dy: Int | arrow: Str {
  up              | 0       | -1      | "^"
  right           | 1       | 0       | ">"
  down            | 0       | 1       | "v"
  left            | -1      | 0       | "<"
}

// Moves half a square: from a square or a corner to one of its edges, or on from that edge.
pub fn Spot.step(self, heading: Heading) -> Spot { Spot { x: @x + heading.dx, y: @y + heading.dy } }

// Moves a whole square.
pub fn Spot.next(self, heading: Heading) -> Spot { @step(heading).step(heading) }

// Whether an edge runs from left to right.
pub fn Spot.is_level_edge(self) -> Bool { @y % 2 == 0 }

// The corners at the two ends of an edge.
pub fn Spot.ends(self) -> [Spot; 2] {
  if @is_level_edge() { [@step(:left), @step(:right)] } else { [@step(:up), @step(:down)] }
}

// The squares on the two sides of an edge, with the upper or left one first.
pub fn Spot.squares_beside(self) -> [Spot; 2] {
  if @is_level_edge() { [@step(:up), @step(:down)] } else { [@step(:left), @step(:right)] }
}
