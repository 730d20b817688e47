import unicode
import ./helpers { folded }

const sleeve = """
  +---+---+---+---+---+
  |   :   :   :   :tab|
  +---+---+---+---+---+
  """

test "a tab that wraps round onto the first panel lands" {
  expect misplaced_tabs(folded(sleeve)).is_empty()
}

test "a tab that's too long is reported, and doesn't add to the size" {
  carton = folded("""
    +---+---+---+---+-------+
    |   :   :   :   : glue  |
    +---+---+---+---+-------+
    """)
  expect misplaced_tabs(carton) == [MisplacedTab { panel: 4, unsupported: 1 }]
  expect carton.bounds == folded(sleeve).bounds
}

test "a tab that only meets a panel edge to edge is reported" {
  expect misplaced_tabs(folded("""
    +---+---+---+---+
    |   :   :   :TAB|
    +---+---+---+---+
    """))
    == [MisplacedTab { panel: 3, unsupported: 1 }]
}

test "two tabs don't hold each other up" {
  expect misplaced_tabs(folded(sleeve.replace("|   :", "|tab:"))).map(tab => tab.panel) == [0, 4]
}

test "a tab that's cut off is reported" {
  expect misplaced_tabs(folded(sleeve.replace(":tab", "|tab"))).map(tab => tab.panel) == [4]
}

test "a tab's word may be followed by a hyphen or a digit, but table isn't one" {
  (name, is_tab) = each(("Glue-flap", true), ("tab2     ", true), ("table    ", false))
  carton = folded("+---+-----------+\n|   : {name} |\n+---+-----------+")
  expect carton.pattern.panels[1].is_tab == is_tab
}

// Any letter may be a capital, and a word ends at whatever isn't a letter.
test "a flap that lands on nothing is reported just when a word of its name makes it a tab" (
  is_capital: [Bool; 16],
) {
  for (word, is_tab) in [
    ("tab", true),
    ("tabs", true),
    ("glue", true),
    ("glued", true),
    ("gluetab", true),
    ("glueflaps", true),
    ("glueé", true),
    ("table", false),
    ("tablets", false),
    ("tabss", false),
    ("stabs", false),
    ("glu", false),
    ("gluten", false),
    ("unglued", false),
  ] {
    var spelled = ""
    for at, c in word.char_list() {
      spelled.push_char(if is_capital[at] { unicode.upper_char(c) } else { c })
    }

    for form in ["*", "side *", "* 2", "dust-*", "*2", "(*)", `6"*`, `"*"`] {
      name = form.replace("*", spelled).pad_end(15)
      carton = folded("+---+---------------+\n|   :{name}|\n+---+---------------+")
      expect misplaced_tabs(carton).size == if is_tab and form != `"*"` { 1 } else { 0 }
    }
  }
}

test "a tab can't be the base" { expect folded("+---+\n|tab|\n+---+") fails }
