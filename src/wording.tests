import ./drawing { parse }
import ./flat { Spot }
import ./helpers { all_chars, marks, mistake_at, refusal }
import ./lines { Line }

test "wording runs from one quote to the next, and nothing in it is an arrow or a word" {
  wording = each(`"Vitamin V, 2+1 free"`, `"<5% = ▼ glue"`, `"a\"`, `""`, "\" a\u{a0}  b \"")
  expect marks("+---+\n front ^  {wording}") == [:word("front"), :arrow(:up), :wording(wording)]
  expect marks("+---+\n Bob's \"best\"") == [:word("Bob's"), :wording(`"best"`)]
}

test "wording needn't stand apart" {
  expect marks("+---+\n" + ` ta"x"b"y""z"v`)
    == [:word("ta"), :wording(`"x"`), :word("b"), :wording(`"y"`), :wording(`"z"`), :arrow(:down)]
}

test "quotes pair up from the left, and one with no partner on its line is part of a word" {
  expect marks("+---+\n" + ` "hot" 12" ^`) == [:wording(`"hot"`), :word(`12"`), :arrow(:up)]
  expect marks("+---+\n" + ` "a""b`) == [:wording(`"a"`), :word(`"b`)]
  expect marks("+---+\n 12\"\n 9\"") == [:word(`12"`), :word(`9"`)]
  expect refusal("+---+\n" + `| " |`) == mistake_at(:unknown_sign, 2, 3)
}

test "an inch mark is part of its word, and never begins wording" {
  drawing = parse("+-------+-------+\n" + `| 12" a : 9" b  |`)
  expect drawing.lines.get(Spot { x: 4, y: 1 }) == Line.fold(:away)
  expect drawing.writings.map(writing => writing.mark)
    == [:word(`12"`), :word("a"), :word(`9"`), :word("b")]
  expect marks("+---+\n" + ` 6"x4"^ 9½""a"`)
    == [:word(`6"x4"`), :arrow(:up), :word(`9½"`), :wording(`"a"`)]
}

test "a quote after a digit still ends wording" {
  expect marks("+---+\n" + ` "No. 1" ^ "½""2"`)
    == [:wording(`"No. 1"`), :arrow(:up), :wording(`"½"`), :wording(`"2"`)]
}

test "a quote is an inch mark just after a digit of any script, or a fraction" {
  chars = all_chars()
  expect chars.filter(c => c != quote and pair_quotes([c, quote, quote])[1] == :sign(quote))
    == chars.filter(
      c => unicode.category(c) == :decimal_number
        or (unicode.category(c) == :other_number and unicode.nfkd("{c}").contains("\u{2044}"))
    )
}
