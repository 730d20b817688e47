import random
import ./drawing { parse }
import ./flat { Spot }
import ./helpers { all_chars, marks, mistake_at, refusal, report_or_refusal }
import ./lines { Line }
import ./mistakes { BadDrawing, Position }
import ./sketches { Sketch }

test "wording runs from one quote to the next, and nothing in it is an arrow or a word" {
  wording = each(`"Vitamin V, 2+1 free"`, `"<5% = ▼ glue"`, `"a\"`, `""`, "\" a\u{a0}  b \"")
  expect marks("+---+\n front ^  {wording}") == [:word("front"), :arrow(:up), :wording(wording)]
  expect marks("+---+\n Bob's \"best\"") == [:word("Bob's"), :wording(`"best"`)]
}

test "wording needn't stand apart" {
  expect marks("+---+\n" + ` ta"x"b"y""z"v`)
    == [:word("ta"), :wording(`"x"`), :word("b"), :wording(`"y"`), :wording(`"z"`), :arrow(:down)]
}

test "quotes pair up from the left, and one with no partner on its line is part of a word" {
  expect marks("+---+\n" + ` "hot" 12" ^`) == [:wording(`"hot"`), :word(`12"`), :arrow(:up)]
  expect marks("+---+\n" + ` "a""b`) == [:wording(`"a"`), :word(`"b`)]
  expect marks("+---+\n 12\"\n 9\"") == [:word(`12"`), :word(`9"`)]
  expect refusal("+---+\n" + `| " |`) == mistake_at(:unknown_sign, 2, 3)
}

test "an inch mark is part of its word, and never begins wording" {
  drawing = parse("+-------+-------+\n" + `| 12" a : 9" b  |`)
  expect drawing.lines.get(Spot { x: 4, y: 1 }) == Line.fold(:away)
  expect drawing.writings.map(writing => writing.mark)
    == [:word(`12"`), :word("a"), :word(`9"`), :word("b")]
  expect marks("+---+\n" + ` 6"x4"^ 9½""a"`)
    == [:word(`6"x4"`), :arrow(:up), :word(`9½"`), :wording(`"a"`)]
}

test "a quote after a digit still ends wording" {
  expect marks("+---+\n" + ` "No. 1" ^ "½""2"`)
    == [:wording(`"No. 1"`), :arrow(:up), :wording(`"½"`), :wording(`"2"`)]
}

test "a quote is an inch mark just after a digit of any script, or a fraction" {
  chars = all_chars()
  expect chars.filter(c => c != quote and pair_quotes([c, quote, quote])[1] == :sign(quote))
    == chars.filter(
      c => unicode.category(c) == :decimal_number
        or (unicode.category(c) == :other_number and unicode.nfkd("{c}").contains("\u{2044}"))
    )
}

// A % is just part of its word, as an inch mark should be, and a report has none of its own.
test "sizes in inches, among wording, get a random carton the report that other names do" (
  seed: u64,
) {
  var rng = random.new(seed)
  var sketch = Sketch.of(edit rng, is_display: rng.chance(0.5))
  for id in 0..sketch.cards.size {
    for cell in sketch.free_cells(id) {
      if rng.choice(["6%", "12%", "a2%", `"a"`, `"1"`]) is some(writing) and rng.chance(0.5) {
        sketch.writings[cell] = writing
      }
    }
  }

  expect report_or_refusal(sketch.text().replace("%", "\""))
    == report_or_refusal(sketch.text()).replace("%", "\"")
}

// A random carton as it's drawn without wording and with it, and what each of its cards gained.
data Reworded { plain: Text, worded: Text, wordings: List<Text> }

fn Reworded.of(seed: u64) -> Reworded {
  var rng = random.new(seed)
  var sketch = Sketch.of(edit rng, is_display: rng.chance(0.5))
  sketch.reverse_some_folds(edit rng)
  for id in 0..sketch.cards.size {
    if rng.choice(["header", "step", "base", "front"]) is some(name) and rng.chance(0.3) {
      sketch.rename(id, name)
    }
  }

  plain = sketch.text()
  var wordings = List<Text>()
  for id in 0..sketch.cards.size { wordings.push(sketch.add_wording(id, edit rng).join(" ")) }
  Reworded { plain, worded: sketch.text(), wordings }
}

// Where wording first has the sign of an upright line by a corner. A sketch has + at each of those.
fn Reworded.hidden_line(self) -> Position? {
  (before, rows) = (@plain.lines(), @worded.lines())
  for y, row in rows {
    for x, sign in row.bytes {
      if sign is '|' | ':' | '~'
          and sign != before[y][x]
          and (rows[y - 1][x] == '+' or rows[y + 1][x] == '+') {
        return Position { line: y + 1, column: x + 1 }
      }
    }
  }

  none
}

// The plain carton's report with a column of wording under "Panels", or else its refusal.
fn Reworded.expected_lines(self) -> List<Text> {
  var lines = report_or_refusal(@plain).lines().map(line => copy line)
  if not lines[0].starts_with("This carton") { return lines }

  first = 1 + (lines.find("Panels") else panic("every report lists its panels"))
  width = lines[first..first + @wordings.size].map(row => row.size).max() else 0
  for id, wording in @wordings {
    if not wording.is_empty() {
      lines[first + id] = "{lines[first + id].pad_end(width)}  {wording}"
    }
  }

  lines
}

fn Reworded.check(self) {
  if @hidden_line() is some(position) {
    expect refusal(@worded) == BadDrawing { mistake: :hidden_line, position }
  } else {
    expect report_or_refusal(@worded).lines().map(line => copy line) == @expected_lines()
  }
}

test "unless wording carries on a line, it changes nothing in a report but its own column" (
  seed: u64,
) {
  Reworded.of(seed).check()
}

test "nor in 800 fixed reports, which have plenty of keywords and signs in their wording" {
  set_time_limit(120s)
  trials = List.filled_by(800, seed => Reworded.of(u64(seed)))
  for trial in trials { trial.check() }

  accepted = trials.filter(trial => trial.hidden_line() is none)
  expect trials.size - accepted.size >= 10

  rows = accepted.flat_map(trial => trial.expected_lines()).filter(line => line.has('"'))
  keywords = ["tab", "glue", "header", "step", "base", "front", "open"].map(word => "\"{word}\"")
  kinds = keywords + [" v ", "^", "|", ":", "~", "+", `""`, "loose"]
  expect kinds.filter(kind => rows.count(row => row.contains(kind)) < 10).is_empty()
}

test "every character that's one column wide is shown just as it was written" {
  chars =
    all_chars().filter(c => unicode.char_width(c) == 1 and not c.is_unsafe_to_print() and c != '"')
  wordings = chars.chunks(397).map(chunk => "\"{Text.from_chars(chunk)}\"")
  (cut, blank) = ("+{"-".repeat(399)}+\n", "|{" ".repeat(399)}|\n")
  rows = wordings.map(wording => "|{wording}{" ".repeat(399 - wording.char_count())}|\n")
  expect report_or_refusal(cut + rows.join(blank) + cut)
    .contains("faces the bottom  {wordings.join(" ")}\n")
}
