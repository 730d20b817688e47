import ./drawing { parse }
import ./mistakes { Position }

fn refusal(text: Str) -> (Mistake, Int, Int)? {
  _ = Pattern.of(parse(text)) catch BadDrawing { mistake, position: Position { line, column } } {
    return (mistake, line, column)
  }

  none
}

test "lines divide the card into panels, in reading order" {
  pattern = Pattern.of(parse("""
        +---+
        |   |
    +---+...+
    | long  |
    +   +---+
    |^ >| a |
    +---+---+
    """))
  expect pattern.panels.map(panel => panel.squares.size) == [1, 3, 1]
  expect [pattern.title(0), pattern.title(1), pattern.title(2)] == ["1", "2 long", "3 a"]
  expect pattern.panels[1].arrows == [:up, :right]
  expect pattern.panels[0].borders.map(border => (border.heading, border.line, border.neighbor))
    == [(:up, :cut, none), (:right, :cut, none), (:down, :fold(:away), 1), (:left, :cut, none)]
}

test "a blank piece that's cut all round drops out, and a slit leaves a panel whole" {
  pattern = Pattern.of(parse("""
    +---------------+
    | wall          |
    +   +---+   +   +
    |   |   |   |   |
    +   +---+   +   +
    |               |
    +---------------+
    """))
  expect pattern.panels.map(panel => panel.squares.size) == [11]
  expect pattern.cutouts == [[Spot { x: 3, y: 3 }]]
  expect pattern.panels[0].borders.count(border => border.neighbor == 0) == 2
}

test "a gap in the outline is reported where the line stops" {
  expect refusal("+---+---+\n|   :   |\n+---+   +") == (:outline_gap, 3, 9)
  expect refusal("+---+\n| a :\n+---+") == (:fold_on_outline, 2, 5)
}

test "a fold has to divide two panels" {
  expect refusal("+---+---+\n|   :   |\n+   +   +\n|       |\n+-------+")
    == (:fold_stops_short, 3, 5)
}

test "so does a reverse fold, and it makes a panel of a blank piece" {
  expect refusal("+---+\n| a ~\n+---+") == (:fold_on_outline, 2, 5)
  expect refusal("+---+---+\n|   ~   |\n+   +   +\n|       |\n+-------+")
    == (:fold_stops_short, 3, 5)
  expect Pattern.of(parse("+---+---+\n|   ~   |\n+---+---+")).panels.size == 2
}

test "writing belongs in a panel" {
  expect refusal("+---+\n| a |   a far note\n+---+") == (:stray_writing, 2, 9)
}

test "so does wording" {
  expect refusal("+---+\n| a |   \"a: b\"\n+---+") == (:stray_writing, 2, 9)
  expect refusal("  \"2+1 free\"\n+---+\n| a |\n+---+") == (:stray_writing, 1, 3)
  expect refusal("+---+\n| \"a b\"\n+---+") == (:outline_gap, 1, 5)
}

test "a line that wording hides is blamed on the quotes, and not on the outline" {
  expect refusal("+---+\n| \"a|b\"\n+---+") == (:hidden_line, 2, 5)
}

test "wording makes a piece a panel, and says nothing of its name or its kind" {
  pattern = Pattern.of(parse("""
    +-----------+-----------+---------------------------+
    |  "open"   | open ""   | "glue tab header step ^"  |
    +-----------+-----------+---------------------------+
    """))
  expect pattern.panels.map(panel => panel.name) == ["", "open", ""]
  expect not pattern.panels.any(
    panel => panel.is_tab or panel.says_header or panel.says_step or not panel.arrows.is_empty()
  )
}

test "o is an opening only when it's alone in a piece that's cut all round" {
  (piece, openings) = each(
    ("| o |", 1),
    ("|O  |", 1),
    (": o |", 0),
    ("~ O |", 0),
    ("|o ^|", 0),
    ("|o o|", 0),
    (`|o""|`, 0),
    (`|"o"|`, 0),
    ("|oo |", 0),
    ("| 0 |", 0),
  )
  pattern = Pattern.of(parse("+---+---+\n| a {piece}\n+---+---+"))
  expect (pattern.openings.size, pattern.panels.size) == (openings, 2 - openings)
}

test "a drawing needs a panel" { expect refusal("+---+\n|   |\n+---+") == (:no_panels, 1, 1) }
