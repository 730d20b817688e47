// These tests run the real main on a simulated machine.
import server/scenarios { CommandResult, run_command }
import ./helpers { cartons }

const crate = """
              +-------+
              |  lid  |
  +-------+---+.......+---+
  |       :   :       :   |
  + back  +end+ front +end+
  |       :   :       :   |
  +-------+---+.......+---+
              | base  |
              +-------+
  """

const examples = embed "../examples/"
const reports = embed "../test/golden/"

fn file_text(files: [(Str, [u8])], name: Str) -> Text? {
  files.first_where(file => file.0 == name).map(file => file.1.utf8_lossy())
}

// The drawing of this name, from examples/ or test/cartons/.
fn sample(name: Str) -> Text {
  file_text(examples, "{name}.txt")
    else file_text(cartons, "{name}.txt")
    else panic("no such sample")
}

fn tea_box_with(drawn: Str, replacement: Str) -> Text {
  sample("tea-box").replace(drawn, replacement)
}

fn golden(name: Str, exit_code: Int) -> CommandResult {
  stdout = file_text(reports, "{name}.out") else panic("no such report")
  CommandResult { exit_code, stdout }
}

fn refused(message: Str) -> CommandResult {
  CommandResult { exit_code: 2, stderr: "carton: {message}\n" }
}

fn with_tool(scene: fn()) {
  scenarios.run(main, autostart: false, files: [("crate", crate)], scene)
}

// Runs a sample, and compares all that it prints with its report in test/golden/.
fn expect_golden(name: Str, exit_code: Int, arguments: Str = "") {
  with_tool(() => {
    expect run_command(arguments, input: sample(name)) == golden(name, exit_code)
  })
}

fn expect_refusal(input: Str, message: Str) {
  with_tool(() => { expect run_command("", input: input) == refused(message) })
}

// Input and exit codes

test "the drawing comes from a file or from standard input" with scenarios {
  with_tool(() => {
    expect run_command("crate").stdout.starts_with("This carton folds, with no problems.\n")
    expect run_command("", input: crate) == run_command("crate")
    expect run_command("-", input: crate) == run_command("crate")
  })
}

test "input that can't be used exits with 2" with scenarios {
  with_tool(() => {
    expect run_command("missing") == refused(`"missing": no such file or folder`)
    expect run_command("", input: "+---+\n|  |") == refused(
      "line 2, column 4: this isn't on the grid: corners are 4 columns and 2 lines apart"
    )
    scenarios.write_file("binary", [u8(255)])
    expect run_command("binary") == refused("the drawing isn't UTF-8 text")
  })
}

test "the examples give their whole reports" with scenarios {
  (name, exit_code) = each(("tea-box", 0), ("counter-tray", 1))
  with_tool(() => {
    scenarios.write_file("example", sample(name))
    expect run_command("example") == golden(name, exit_code)
  })
}

test "a problem is reported, and exits with 1" with scenarios {
  (input, problem) = each(
    (
      "+-------+---+---+-------+\n|       :   :   :       |\n+-------+---+---+-------+",
      "Collision: panels 1 and 4 pass through each other.",
    ),
    (
      "+---+---+\n|   : < |\n+---+---+",
      "Upside-down label: the < on panel 2 ends up on the right, pointing to the bottom.",
    ),
    (
      "+---+---+\n|   : v |\n+---+---+",
      "Sideways label: the v on panel 2 ends up on the right, pointing to the back.",
    ),
    ("+---+---+\n|   :   |\n+---+---+", "Open side: nothing covers the top (1 x 1)."),
    (
      "+---+\n|   |\n+...+---+\n| base  |\n+-------+",
      "Uncovered area: 1 x 1 on the front, from column 2, row 1 of its view.",
    ),
    (
      "+---+---+\n|   :tab|\n+---+---+",
      "Misplaced glue tab: panel 2 tab doesn't land on any panel.",
    ),
    ("+---+\n| a |\n+---+", "Flat: no wall stands up from the base."),
    (
      "+---+---+---+\n|   :   | a |\n+---+---+---+",
      "Loose panel: no folds join panel 3 a to the base.",
    ),
    (
      "+---+---+\n|   :   |\n+...+...+\n|   :   |\n+---+---+",
      "Tear: the fold between panels 3 and 4 at line 4, column 5",
    ),
  )
  with_tool(() => {
    run = run_command("", input: input)
    expect run.exit_code == 1
    expect run.stdout.contains(problem)
  })
}

// The base and the front

test "the size depends on the base and the front" with scenarios {
  (arguments, size) = each(
    ("crate", "2 wide x 1 deep x 2 high"),
    ("crate --base FRONT", "2 wide x 2 deep x 1 high"),
    ("crate --front 3", "1 wide x 2 deep x 2 high"),
  )
  with_tool(() => {
    run = run_command(arguments)
    expect run.exit_code == 0
    expect run.stdout.contains("Finished size: {size}\n")
  })
}

test "with no base named, the largest panel is used and the report says so" with scenarios {
  with_tool(() => {
    expect run_command("", input: crate.replace("base", "    ").replace("front", "     ")).stdout
      .contains("Base: panel 2 back (the largest panel; choose another with --base)\n")
    expect run_command("", input: crate.replace("base", "    ")).stderr
      .contains("would make panel 4 front face the top")
  })
}

test "a panel named bottom is the base, unless one is named base" with scenarios {
  with_tool(() => {
    expect run_command("", input: crate.replace(" base  ", "Bottom ")).stdout
      .contains("Base: panel 6 Bottom\n")
    expect run_command("", input: crate.replace("  lid  ", "bottom ")).stdout
      .contains("Base: panel 6 base\n")
  })
}

test "base wins over an earlier bottom" with scenarios { expect_golden("bottom-and-base", 0) }

test "a carton isn't stood on its front by a guess, and a chosen base is obeyed" with scenarios {
  with_tool(() => {
    scenarios.write_file("case", sample("shipping-case"))
    expect run_command("case --base 10") == golden("shipping-case", 0)
    expect run_command("case --base front").stdout.contains("Base: panel 5 front\n")
    expect run_command(each("case", "case --front front", "case --front 6")) == refused(
      "standing on the largest panel would make panel 5 front face the bottom:"
        + ` name a panel "base", or use --base`
    )
  })
}

test "a front that lies flat is passed over, and the report says so" with scenarios {
  with_tool(() => {
    expect run_command("crate --base back").stdout
      .contains("Front: the side on the base's upper edge")
  })
}

test "a choice that can't be met exits with 2" with scenarios {
  with_tool(() => {
    expect run_command("crate --base 7") == refused(`no panel is called "7"`)
    expect run_command("crate --base end")
      == refused(`several panels are called "end": choose from 3, 5`)
    expect run_command("crate --front lid")
      == refused(`the front has to be a wall, and "lid" doesn't fold into one`)
  })
}

test "a name that two panels have is refused, and so is a front that's the lid" with scenarios {
  box = sample("bottom-and-base")
  with_tool(() => {
    expect run_command(
      "--base end",
      input: box.replace(" ^ :  front ^  : ^ ", "end:  front ^  :end"),
    ) == refused(`several panels are called "end": choose from 3, 5`)
    expect run_command("--front bottom", input: box)
      == refused(`the front has to be a wall, and "bottom" doesn't fold into one`)
  })
}

test "a guess that lays the front flat is refused ahead of a chosen front that isn't a wall"
    with scenarios {
  with_tool(() => {
    expect run_command("--front back", input: crate.replace("base", "    ")).stderr
      .contains("would make panel 4 front face the top")
  })
}

test "a panel can't be chosen by its wording" with scenarios {
  with_tool(() => {
    expect run_command(each("--base header", "--front header"), input: sample("quoted-keywords"))
      == refused(`no panel is called "header"`)
  })
}

test "a tear is reported, even if it keeps the chosen front from being a wall" with scenarios {
  torn = "+---+---+\n|   :   |\n+...+...+---+\n|   :   : a |\n+---+---+---+"
  with_tool(() => {
    expect run_command("--base 1 --front a", input: torn.replace("...+...", "...+---")).stdout
      .contains("Front: panel 5 a\n")
    expect run_command("--base 1 --front a", input: torn) == run_command("--base 1", input: torn)
  })
}

// Lines, arrows and spaces

test "spaced-out dots and other arrows are printed in the usual way" with scenarios {
  expect_golden("spaced-dots", 1)
}

test "a no-break space, or any other of one column, reads as a space" with scenarios {
  space = each("\u{a0}", "\u{2009}", "\u{202f}")
  with_tool(() => {
    expect run_command("", input: tea_box_with("back ^", "back{space}v")).stdout
      .contains("Upside-down label: the v on panel 7 back ends up on the back")
    expect run_command("", input: tea_box_with("  ", " {space}")) == golden("tea-box", 0)
  })
}

test "a pasted drawing may have no-break spaces in its comments and open: lines" with scenarios {
  pasted = sample("counter-tray")
    .replace("# An", " # An")
    .replace("open: top", " open: top ")
    .replace(" ", "\u{a0}")
  with_tool(() => {
    expect run_command("", input: pasted) == golden("counter-tray", 1)
  })
}

test "a line or an arrow that can't be read doesn't pass for a name" with scenarios {
  unmarked = tea_box_with("| open  |", "|       |")
  input = each(
    unmarked
      .replace("+   +-------+   +", "+   ┌───────┐   +")
      .replace("   |       |  ", "   │       │  "),
    unmarked.replace("+   +-------+   + side", "+   +=======+   + side"),
    unmarked.replace("+   +-------+   + side", "+   +-2-----+   + side"),
    tea_box_with("back ^", "back ▼"),
    tea_box_with("back ^", "back⬇ "),
    tea_box_with(" back ^ ", "back (v)"),
  )
  with_tool(() => {
    run = run_command("", input: input)
    expect run.exit_code == 2
    expect run.stderr.contains("this isn't a line, an arrow or a name")
  })
}

test "a circumflex doesn't hide an upside-down label" with scenarios {
  input = """
    open: top, left, right
    +-----------+
    |  front ^  |
    +...........+
    |   base    |
    +...........+
    |  offer ˆ  |
    +-----------+
    """
  expect_refusal(
    input,
    "line 7, column 10: this isn't a line, an arrow or a name: draw with + - | . : ~ and ^ > v <",
  )
}

test "the message about an unknown sign lists every line and arrow" with scenarios {
  expect_refusal(
    "+---+\n| = |\n+---+",
    "line 2, column 3: this isn't a line, an arrow or a name: draw with + - | . : ~ and ^ > v <",
  )
}

// Wording

test "wording is shown under Panels, and is no part of a name" with scenarios {
  (name, arguments, exit_code) = each(
    ("worded-box", "", 0),
    ("worded-tray", "", 1),
    ("worded-tier", "", 1),
    ("quoted-keywords", "", 1),
    ("worded-floor", "--base floor --front face", 0),
    ("inch-marks", "", 0),
    ("priced-tray", "", 0),
  )
  expect_golden(name, exit_code, arguments)
}

test "wording is shown for a carton that tears" with scenarios {
  torn = """
    +-------+
    |"b" "a"|
    +...+~~~+
    | wall  |
    +-------+
    """
  with_tool(() => {
    expect run_command("", input: torn).stdout.contains("""
      Panels
        1       2 x 1  line 2, column 3  "b" "a"
        2 wall  2 x 1  line 4, column 3

      """)
  })
}

test "inch marks hide no fold, arrow or window" with scenarios {
  (name, exit_code) = each(("sized-tray", 0), ("sized-header", 1))
  expect_golden(name, exit_code)
}

test "a forgotten quote that would hide a fold is refused" with scenarios {
  input = """
    open: top, back, left
    +-----------+-----------+
    | "Fresh ^  : "Tasty" ^ |
    +...........+-----------+
    |           |
    |   base    |
    |           |
    |           |
    |           |
    +-----------+
    """
  expect_refusal(
    input,
    "line 3, column 13: this is in quotes, but carries on a line: add a quote, or move the wording",
  )
}

test "a sign beside wording is refused, and so is wording outside the pattern" with scenarios {
  (row, message) = each(
    (
      `|  "2 for 1" = 50%  |`,
      "column 14: this isn't a line, an arrow or a name: draw with + - | . : ~ and ^ > v <",
    ),
    (
      `|      front ^      |   "Price: 2.99"`,
      "column 25: this is outside the pattern: begin a comment's line with #",
    ),
  )
  input = """
    +-------------------+
    {row}
    +...................+
    |       base        |
    +-------------------+
    """
  expect_refusal(input, "line 2, {message}")
}

// Folds, collisions and glue tabs

test "a reverse fold bends toward the print, and a hinge that bends both ways tears"
    with scenarios {
  name = each("divided-tray", "mixed-hinge")
  expect_golden(name, 1)
}

test "a reverse fold on the outline is refused" with scenarios {
  expect_refusal(
    "+-------+\n| base  |\n+.......+\n| wall  ~\n+-------+\n",
    "line 4, column 9: this fold has card on one side only: is there a gap in the outline?",
  )
}

test "a collision is listed first, and then the holes and the labels" with scenarios {
  expect_golden("crossed-post", 1)
}

test "gluetab and tabs are reported if they land on nothing, and tablets isn't a tab"
    with scenarios {
  expect_golden("glued-flaps", 1, "--base 4")
}

// Windows, headers and steps

test "a piece that drops out is listed with its size and place" with scenarios {
  with_tool(() => {
    expect run_command("", input: "+---+-------+\n| a |       |\n+---+-------+").stdout
      .contains("\nCut out\n  2 x 1 at line 2, column 7\n")
  })
}

test "a card with no walls is flat, and its window is a hole in both of its sides" with scenarios {
  expect_golden("flat-card", 1)
}

test "a hole in a sunken lid is listed, though the top is marked as open" with scenarios {
  expect_golden("holed-lid", 1)
}

test "with a header, the sides that are checked are the body's" with scenarios {
  (name, exit_code) = each(
    ("holed-lid-and-header", 1),
    ("counter-display", 0),
    ("holed-header", 1),
    ("marked-windows", 0),
    ("low-front", 1),
  )
  expect_golden(name, exit_code)
}

test "o marks a hole to hang a header by, and is a name in a flap" with scenarios {
  expect_golden("hung-header", 1)
}

test "a view shows the header behind it, and says if that faces away" with scenarios {
  expect_golden("unnamed-tier", 1)
}

test "with steps, a side is all of the body's surface that faces that way" with scenarios {
  (name, arguments, exit_code) = each(
    ("tiered-display", "", 0),
    ("holed-tiers", "", 1),
    ("three-tiers", "--front 3", 0),
    ("trough", "", 1),
  )
  expect_golden(name, exit_code, arguments)
}

// Matching edges

test "an edge that ends in a slit is matched with it" with scenarios {
  divided = """
    +-------+---+---+---+
    | base  :   :   :   |
    +   +   +   +   +   +
    |   |   :   :   :   |
    +-------+---+---+---+
    """
  with_tool(() => {
    expect run_command("", input: divided).stdout.contains("A  1 long  slit in 1 base = 4\n")
  })
}

test "a slit is lettered where an edge ends in it" with scenarios { expect_golden("slit-base", 0) }

test "after Z comes AA, and the flat pattern widens for it" with scenarios {
  expect_golden("many-seams", 0)
}
