import random
import ./drawing { parse }
import ./helpers { cartons, marks, mistake_at, refusal, report_or_refusal }

test "a file from Windows reads the same" {
  expect parse("\u{feff}+---+\r\n| a |\r\n") == parse("+---+\n| a |\n")
}

test "quotes in a comment aren't wording, and a # in wording isn't a comment" {
  expect marks("+---+\n# \"a\"\n\"#1\"\n\"open: top\"")
    == [:wording(`"#1"`), :wording(`"open: top"`)]
}

test "wording has to be one column wide too" {
  expect refusal("+---+\n \"{each("\t", "箱", "\u{301}", "\u{1b}", "\0")}\"")
    == mistake_at(:odd_width, 2, 3)
}

test "a no-break space at the end of a line is dropped, as a plain one is" {
  space = each(" ", "\u{a0}")
  expect refusal("+---+ .{space}") == mistake_at(:off_grid, 1, 7)
  expect parse("+---+\t{space}") == parse("+---+")
}

test "a column counts a no-break space as one" {
  expect refusal("+---+\n\u{a0}\u{a0}open: lid") == mistake_at(:unknown_side, 2, 8)
}

// A sample with a comment, and with some lines padded, cut short or dotted in another way.
fn damaged_lines(edit rng: random.Rng) -> List<Text> {
  sample = cartons[rng.below(cartons.size)].1.utf8_lossy()
  var lines = "# A sample\n{sample}".lines().map(line => copy line)
  for _ in 0..rng.below(4) {
    edit line = lines[if rng.chance(0.5) { rng.below(2) } else { rng.below(lines.size) }]
    line = match rng.below(6) {
      0 => "  {line}"
      1 => "{line} \t "
      2 => "{line.first_bytes(rng.below(line.size + 1))} "
      3 => line.replace("...+", " . ")
      4 => " open: {["", "lid", "top , left", "top back"][rng.below(4)]} "
      else => " \t {line}"
    }
  }

  lines
}

test "outside wording, no-break spaces change neither a report nor a refusal" (seed: u64) {
  var rng = random.new(seed)
  lines = damaged_lines(edit rng)
  var pasted = ""
  for line in lines {
    chars = line.char_list()
    for at, c in chars {
      may_be_wording = chars[..at].has('"') and chars[at..].has('"')
      pasted.push_char(
        if c == ' ' and not may_be_wording and rng.chance(0.5) { '\u{a0}' } else { c }
      )
    }

    pasted.push('\n')
  }

  expect report_or_refusal(pasted) == report_or_refusal(lines.join("\n"))
}
