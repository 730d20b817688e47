const wall = Pose { origin: Point { x: 0, y: 0, z: 0 }, across: :right, down: :bottom }

test "a drawing that's held up faces the front" {
  expect wall.facing() == :front
  expect wall.place(Spot { x: 3, y: 1 }) == Point { x: 3, y: 0, z: -1 }
}

test "a fold bends away from the reader" {
  lid = wall.folded(Spot { x: 1, y: 0 }, :up, :away)
  expect lid.facing() == :top
  expect lid.place(Spot { x: 1, y: -3 }) == Point { x: 1, y: 3, z: 0 }

  side = wall.folded(Spot { x: 4, y: 1 }, :right, :away)
  expect side.facing() == :right
  expect side.place(Spot { x: 5, y: 1 }) == Point { x: 4, y: 1, z: -1 }
}

test "a reverse fold bends toward the reader" {
  roof = wall.folded(Spot { x: 1, y: 0 }, :up, :toward)
  expect roof.facing() == :bottom
  expect roof.place(Spot { x: 1, y: -3 }) == Point { x: 1, y: -3, z: 0 }

  side = wall.folded(Spot { x: 4, y: 1 }, :right, :toward)
  expect side.facing() == :left
  expect side.place(Spot { x: 5, y: 1 }) == Point { x: 4, y: -1, z: -1 }
}

test "a fold looks the same from both of its panels" (x: i8, y: i8, bend: Bend) {
  edge = Spot { x, y }
  (there, back) = each((Heading.up, Heading.down), (Heading.left, Heading.right))
  expect wall.folded(edge, there, bend).folded(edge, back, bend) == wall
}
