fn marks(text: Str) -> List<Mark> { parse(text).writings.map(writing => writing.mark) }

fn mistake_at(mistake: Mistake, line: Int, column: Int) -> BadDrawing {
  BadDrawing { mistake, position: Position { line, column } }
}

fn refusal(text: Str) -> BadDrawing? {
  _ = parse(text) catch e { return e }
  none
}

test "solid lines are cuts and dotted lines are folds" {
  drawing = parse("# a comment\n  +---+\n  |   :\n  +...+\n")
  expect drawing.lines == Map.of_pairs([
    (Spot { x: 1, y: 0 }, Line.cut),
    (Spot { x: 0, y: 1 }, Line.cut),
    (Spot { x: 2, y: 1 }, Line.fold),
    (Spot { x: 1, y: 2 }, Line.fold),
  ])
  expect drawing.writings.is_empty()
  expect drawing.position_of(Spot { x: 2, y: 1 }) == Position { line: 3, column: 7 }
}

test "dots may be spaced out" {
  drawing = parse(each("+.......+", "+ . . . +", "+. . . .+"))
  expect drawing.lines.values() == [Line.fold, Line.fold]
}

test "the pattern may reach to the left of its first corner" {
  drawing = parse("    +\n    |\n+---+")
  expect drawing.lines.keys() == [Spot { x: 0, y: 1 }, Spot { x: -1, y: 2 }]
}

test "words may cross the grid, and arrows needn't stand apart" {
  expect marks("+---+\n dust-flap^ v côté ←")
    == [:word("dust-flap"), :arrow(:up), :arrow(:down), :word("côté"), :arrow(:left)]
}

test "each way of writing an arrow is read" {
  (sign, heading) = each(
    ("^", Heading.up),
    ("↑", Heading.up),
    (">", Heading.right),
    ("→", Heading.right),
    ("v", Heading.down),
    ("V", Heading.down),
    ("vv", Heading.down),
    ("↓", Heading.down),
    ("<", Heading.left),
    ("←", Heading.left),
  )
  expect marks("+---+\n  {sign}") == [:arrow(heading)]
}

test "writing on the grid belongs to the square after it" {
  expect parse("    +---+\n\na").writings[0].square == Spot { x: -1, y: 3 }
}

test "a file from Windows reads the same" {
  expect parse("\u{feff}+---+\r\n| a |\r\n") == parse("+---+\n| a |\n")
}

test "a line of its own marks whole sides as open" {
  expect parse("Open: top, Front\n+---+\n  open: left").open_sides == [:top, :front, :left]
  expect refusal("+---+\nopen: lid") == mistake_at(:unknown_side, 2, 6)
  expect refusal("+---+\nopen:") == mistake_at(:unknown_side, 2, 6)
}

test "what can't be placed on the grid is refused" {
  expect refusal("") == mistake_at(:no_pattern, 1, 1)
  expect refusal("+---+\n| . |") == mistake_at(:off_grid, 2, 3)
  expect refusal("+") == mistake_at(:off_grid, 1, 1)
  expect refusal("+---+\n|  |") == mistake_at(:off_grid, 2, 4)
  expect refusal("+-----+") == mistake_at(:off_grid, 1, 6)
  expect refusal("+---+\n+---+") == mistake_at(:off_grid, 2, 1)
  expect refusal("+---x") == mistake_at(:off_grid, 1, 5)
  expect refusal("+---+\n|\t|") == mistake_at(:odd_width, 2, 2)
  expect refusal("+---+\n|箱 |") == mistake_at(:odd_width, 2, 2)
  expect refusal("+---+\n|\u{1b}  |") == mistake_at(:odd_width, 2, 2)
}
