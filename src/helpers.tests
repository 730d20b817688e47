// What the other tests share.
import ./carton { Carton }
import ./drawing
import ./pattern { Pattern }
import ./stance { Choice }

pub fn folded(text: Str, choice: Choice = Choice {}) -> Carton {
  pattern = Pattern.of(drawing.parse(text))
  Carton.of(pattern, stance.choose(pattern, choice))
}

// Every character below U+20000. Those above it are mostly ideographs, which are two columns wide.
pub fn all_chars() -> List<Char> {
  List.filled_by(0x20000, code => Char.of(u32(code))).filter_map(c => c)
}
