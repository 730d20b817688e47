import ./helpers { folded }

const sleeve = """
  +---+---+---+---+---+
  |   :   :   :   :tab|
  +---+---+---+---+---+
  """

test "a tab that wraps round onto the first panel lands" {
  expect misplaced_tabs(folded(sleeve)).is_empty()
}

test "a tab that's too long is reported, and doesn't add to the size" {
  carton = folded("""
    +---+---+---+---+-------+
    |   :   :   :   : glue  |
    +---+---+---+---+-------+
    """)
  expect misplaced_tabs(carton) == [MisplacedTab { panel: 4, unsupported: 1 }]
  expect carton.bounds == folded(sleeve).bounds
}

test "a tab that only meets a panel edge to edge is reported" {
  expect misplaced_tabs(folded("""
    +---+---+---+---+
    |   :   :   :TAB|
    +---+---+---+---+
    """))
    == [MisplacedTab { panel: 3, unsupported: 1 }]
}

test "two tabs don't hold each other up" {
  expect misplaced_tabs(folded(sleeve.replace("|   :", "|tab:"))).map(tab => tab.panel) == [0, 4]
}

test "a tab that's cut off is reported" {
  expect misplaced_tabs(folded(sleeve.replace(":tab", "|tab"))).map(tab => tab.panel) == [4]
}

test "a tab is known by a whole word" {
  (name, is_tab) = each(("Glue-flap", true), ("tab2     ", true), ("table    ", false))
  carton = folded("+---+-----------+\n|   : {name} |\n+---+-----------+")
  expect carton.pattern.panels[1].is_tab == is_tab
}

test "a tab can't be the base" { expect folded("+---+\n|tab|\n+---+") fails }
