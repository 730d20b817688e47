import random
import ./drawing
import ./sketches { Sketch }

fn is_refused(sketch: Sketch, choice: Choice) -> Bool {
  _ = choose(Pattern.of(drawing.parse(sketch.text())), choice) catch BadChoice(bad) {
    expect bad.message.ends_with("use --base")
    return true
  }

  false
}

// Names one of a random carton's panels front, and returns what the model makes of that.
fn compare_guess(seed: u64) -> Text {
  var rng = random.new(seed)
  var sketch = Sketch.of(edit rng)
  if sketch.cards.is_empty() { return "no front" }

  sketch.rename(rng.below(sketch.cards.size), "Front")
  front = sketch.cards.first_where(card => card.name == "Front") else return "no front"
  base = sketch.cards.find_max_by(card => if card.name == "tab" { 0 } else { card.cells.size })
    else panic("there's a card")
  outcome = match sketch.fold(base, (1, 0, 0)) {
    none => "torn"
    some(tiles) => match tiles.get(front.cells[0])?.out.2 {
      none => "loose"
      some(0) => "wall"
      some(1) => "top"
      else => "bottom"
    }
  }

  expect is_refused(sketch, Choice {}) == (outcome is "top" | "bottom")
  expect not is_refused(sketch, Choice { base: "{base + 1}" })
  outcome
}

test "a guessed base is refused just when it lays the front flat, with no tear" (seed: u64) {
  _ = compare_guess(seed)
}

test "so it is for 1,000 fixed cartons, whose fronts end up every way" {
  set_time_limit(120s)
  outcomes = List.filled_by(1000, seed => compare_guess(u64(seed)))
  for kind in ["torn", "loose", "wall", "top", "bottom"] {
    expect outcomes.count(outcome => outcome == kind) >= 10
  }
}
