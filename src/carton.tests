import ./helpers { folded }

// The heights of the finished size and the body, for a base between walls that are 1 and 2 high.
fn heights(low_wall: Str, high_wall: Str) -> (Int, Int) {
  carton = folded("""
    +---------------+
    |{low_wall.pad_end(15)}|
    +...............+
    |base           |
    +...............+
    |{high_wall.pad_end(15)}|
    |               |
    |               |
    +---------------+
    """)
  (carton.bounds.length(:top), carton.body.box.length(:top))
}

test "header has to be one of a wall's words" {
  expect heights("a", each("header", "HEADER card", "big Header-2")) == (2, 1)
  expect heights("a", each("headers", "subheader", "back")) == (2, 2)
}

test "the body is the finished size if lowering does nothing, or leaves no height" {
  expect heights("header", "a") == (2, 2)
  expect heights(each("header", "tab"), "header") == (2, 2)
}

test "a panel that lies flat isn't a header, whatever it's called" {
  carton = folded("""
    +-------+-------+-------+
    |base   :header :header |
    +...+---+-------+-------+
    |   |
    +---+
    """)
  expect carton.bounds.length(:top) == 2 and carton.body.box == carton.bounds
}
