// What the other tests share.
import ./carton { Carton }
import ./drawing
import ./main { examine }
import ./mistakes { BadDrawing, Mistake, Position }
import ./pattern { Pattern }
import ./stance { BadChoice, Choice }
import ./writing { Mark }

pub const cartons = embed "../test/cartons/"

pub fn folded(text: Str, choice: Choice = Choice {}) -> Carton {
  pattern = Pattern.of(drawing.parse(text))
  Carton.of(pattern, stance.choose(pattern, choice))
}

// Every character below U+20000. Those above it are mostly ideographs, which are two columns wide.
pub fn all_chars() -> List<Char> {
  List.filled_by(0x20000, code => Char.of(u32(code))).filter_map(c => c)
}

pub fn marks(text: Str) -> List<Mark> { drawing.parse(text).writings.map(writing => writing.mark) }

pub fn mistake_at(mistake: Mistake, line: Int, column: Int) -> BadDrawing {
  BadDrawing { mistake, position: Position { line, column } }
}

pub fn refusal(text: Str) -> BadDrawing? {
  _ = drawing.parse(text) catch e { return e }
  none
}

// What the command would print, on either of its outputs.
pub fn report_or_refusal(text: Str) -> Text {
  answer = examine(text, Choice {}) catch e {
    return match e {
      BadDrawing(bad) => "{bad.position}: {bad.mistake.message}"
      BadChoice(bad) => bad.message
    }
  }

  answer.text
}
