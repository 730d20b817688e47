import ./drawing { parse }
import ./helpers { marks, mistake_at, refusal }
import ./writing { Mark }

test "solid lines are cuts and dotted lines are folds" {
  drawing = parse("# a comment\n  +---+\n  |   :\n  +...+\n")
  expect drawing.lines == Map.of_pairs([
    (Spot { x: 1, y: 0 }, Line.cut),
    (Spot { x: 0, y: 1 }, Line.cut),
    (Spot { x: 2, y: 1 }, Line.fold(:away)),
    (Spot { x: 1, y: 2 }, Line.fold(:away)),
  ])
  expect drawing.writings.is_empty()
  expect drawing.position_of(Spot { x: 2, y: 1 }) == Position { line: 3, column: 7 }
}

test "dots may be spaced out" {
  drawing = parse(each("+.......+", "+ . . . +", "+. . . .+"))
  expect drawing.lines.values() == [Line.fold(:away), Line.fold(:away)]
}

test "~ is a reverse fold, across or upright, and may stand at a corner" {
  drawing = parse(each("+~~~+\n~\n+", "+~~~~\n~\n~"))
  expect drawing.lines == Map.of_pairs([
    (Spot { x: 1, y: 0 }, Line.fold(:toward)),
    (Spot { x: 0, y: 1 }, Line.fold(:toward)),
  ])
  expect drawing.writings.is_empty()
}

test "~ is refused anywhere else" {
  expect refusal("+---+\n| ~ |") == mistake_at(:off_grid, 2, 3)
  expect refusal("+---+\n|{each("~~~", "~5 ", "a~b")}|") == mistake_at(:off_grid, 2, 2)
  expect refusal("+{each("~ ~", "~~-", "~.~", "~2~")}+---+") == mistake_at(:off_grid, 1, 1)
  expect refusal("+---+ ~ +---+") == mistake_at(:off_grid, 1, 7)
  expect refusal("+---+   ~") == mistake_at(:off_grid, 1, 9)
}

test "the pattern may reach to the left of its first corner" {
  drawing = parse("    +\n    |\n+---+")
  expect drawing.lines.keys() == [Spot { x: 0, y: 1 }, Spot { x: -1, y: 2 }]
}

test "nothing in wording is a line or a corner, wherever it falls on the grid" {
  wording = "\"{each("|", ":", "~", "+", "-", ".", ". ").repeat(9)}\""
  row = " ".repeat(each(0..4)) + wording
  drawing = parse("{row}\n{row}\n\n+---+\n\n{row}\n{row}")
  expect drawing.origin == Position { line: 4, column: 1 }
  expect drawing.lines.keys() == [Spot { x: 1, y: 0 }]
  expect drawing.writings.map(writing => writing.mark) == List.filled(4, Mark.wording(wording))
}

test "wording is refused where it would hide a line that runs into a + or carries on" {
  sign = each('|', ':', '~')
  (above, below) = each(('+', '-'), ('-', '+'), (sign, ' '), (' ', sign))
  expect refusal("+---{above}---+\n| \"a{sign}b\" |\n+---{below}---+")
    == mistake_at(:hidden_line, 2, 5)
}

test "and not for another sign, one that's further off, or one in wording or a comment" {
  beyond = each(
    "+-------+",
    "+---|---+\n    |",
    "\n    :\n+---+",
    `   "+"`,
    `   ":"`,
    "#   +",
    "open: top",
  )
  expect marks("+-------+\n| \"a:b\" |\n{beyond}").first() == Mark.wording(`"a:b"`)
}

test "the first hidden line is the one that's given, ahead of the corners that it leaves bare" {
  expect refusal("+\n\n    +   +\n   \":   |\"\n\n\"   ~\"\n    +")
    == mistake_at(:hidden_line, 4, 5)
}

test "a full stop after wording doesn't pass for a spaced-out fold" {
  expect refusal("+---+\n\n" + `  "Hi".   a`) == mistake_at(:off_grid, 3, 7)
}

test "like a word, wording can't cover a corner that a line runs into" {
  expect refusal("+---+\n    |\n  {each("abcde", `"abc"`, `"a b"`, `"a+b"`)}")
    == mistake_at(:off_grid, 3, 5)
}
