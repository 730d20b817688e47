import ./drawing { parse }
import ./helpers { all_chars, marks, mistake_at, refusal }

test "words may cross the grid, and arrows needn't stand apart" {
  expect marks("+---+\n dust-flap^ v côté ←")
    == [:word("dust-flap"), :arrow(:up), :arrow(:down), :word("côté"), :arrow(:left)]
}

test "each way of writing an arrow is read" {
  (sign, heading) = each(
    ("^", Heading.up),
    ("↑", Heading.up),
    (">", Heading.right),
    ("→", Heading.right),
    ("v", Heading.down),
    ("V", Heading.down),
    ("vv", Heading.down),
    ("↓", Heading.down),
    ("<", Heading.left),
    ("←", Heading.left),
  )
  expect marks("+---+\n  {sign}") == [:arrow(heading)]
}

test "writing on the grid belongs to the square after it" {
  expect parse("    +---+\n\na").writings[0].square == Spot { x: -1, y: 3 }
}

// Each punctuation mark and symbol that Unicode has.
fn symbols() -> List<Char> { all_chars().filter(c => unicode.is_punctuation_or_symbol(c)) }

fn has_a_name(text: Str) -> Bool {
  refusal(text) is none and marks(text).any(mark => mark is :word(_))
}

test "no symbol makes a name out of a line, or out of the arrow v" {
  expect symbols()
    .filter(c => has_a_name("+---+{c}{c}{c}+---+") or has_a_name("+---+\n| {c}v{c}"))
    .is_empty()
}

test "a measurement can't be written in a line" {
  (stroke, number, before) = (each("-", "."), each("2", "12"), each(0..6))
  after = 7 - before - number.size
  expect refusal("+---+{stroke.repeat(before)}{number}{stroke.repeat(after)}+---+") is not none
}

test "only signs that a product's name could have are taken for writing" {
  alone = symbols().filter(c => has_a_name("+---+\n| {c}"))
  expect Text.from_chars(alone.filter(c => unicode.category(c) != :currency_symbol))
    == "#%&?@©®°×№™"

  // Against a word, punctuation is part of it. Arrows, bars and boxes are symbols.
  joined =
    symbols().filter(c => refusal("+---+\n a{c}") is none and marks("+---+\n a{c}").size == 1)
  expect joined.filter(c => unicode.category(c) is :math_symbol | :modifier_symbol | :other_symbol)
    == alone.filter(c => unicode.category(c) is :math_symbol | :modifier_symbol | :other_symbol)
}

// Unicode counts some accents and signs as letters, though they're in no alphabet.
fn is_sign_letter(c: Char) -> Bool {
  unicode.category(c) == :modifier_letter and unicode.script(c) == :common
}

test "a name may have any letter, alone or in a word, but one that looks like an arrow" {
  letters = all_chars().filter(c => unicode.is_letter(c) and unicode.char_width(c) == 1)
  (before, after) = each(("", ""), ("a", ""), ("", "a"), ("1", "a"))
  refused = letters.filter(c => refusal("+---+\n {before}{c}{after}") is not none)
  expect Text.from_chars(letters.filter(c => is_sign_letter(c) and not refused.has(c)))
    == "ʹ\u{02ba}ʻʼʽʾʿˀˁˈˉˊ\u{02cb}ˌˍˎˏːˑˬ\u{02ee}\u{374}\u{640}ⸯꜗꜘꜙꜚꜝꜞꜟꧏｰﾞﾟ"
  expect Text.from_chars(refused) == "ˆˇꜛꜜꞈ"
  for c in refused {
    expect refusal("+---+\n {before}{c}{after}") == mistake_at(:unknown_sign, 2, 2)
    expect marks("+---+\n \"{c}\"") == [:wording("\"{c}\"")]
  }
}

test "ordinary names are read" {
  name = each(
    "Salt & Pepper",
    "-20% NEW!",
    "€ 3.50",
    "(side 2)",
    "Bob's “best”",
    `12" pizza`,
    "Acme™ 3×2",
    "½ lid",
    "TV",
    "in/out",
    "flap_1",
    "v2",
    "No. 5",
    "крышка",
  )
  expect marks("+---+\n {name}") == name.words().map(word => Mark.word(word))
}
