import ./drawing { parse }
import ./helpers { marks, mistake_at, refusal }

test "a file from Windows reads the same" {
  expect parse("\u{feff}+---+\r\n| a |\r\n") == parse("+---+\n| a |\n")
}

test "quotes in a comment aren't wording, and a # in wording isn't a comment" {
  expect marks("+---+\n# \"a\"\n\"#1\"\n\"open: top\"")
    == [:wording(`"#1"`), :wording(`"open: top"`)]
}

test "wording has to be one column wide too" {
  expect refusal("+---+\n \"{each("\t", "箱", "\u{301}", "\u{1b}", "\0")}\"")
    == mistake_at(:odd_width, 2, 3)
}

test "a no-break space at the end of a line is dropped, as a plain one is" {
  space = each(" ", "\u{a0}")
  expect refusal("+---+ .{space}") == mistake_at(:off_grid, 1, 7)
  expect parse("+---+\t{space}") == parse("+---+")
}

test "a column counts a no-break space as one" {
  expect refusal("+---+\n\u{a0}\u{a0}open: lid") == mistake_at(:unknown_side, 2, 8)
}
