// What the other tests share.
import ./carton { Carton }
import ./drawing
import ./pattern { Pattern }
import ./stance { Choice }

pub fn folded(text: Str) -> Carton {
  pattern = Pattern.of(drawing.parse(text))
  Carton.of(pattern, stance.choose(pattern, Choice {}))
}
