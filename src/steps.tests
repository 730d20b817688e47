import ./helpers { folded }

// A base, a wall that's 2 high, and beyond a fold of either kind a panel that's 1 x 3.
fn treads(name: Str, fold: Str = ":") -> List<(Int, Int, Int)> {
  carton = folded("""
    +-------+-------+-----------+
    | base  :       {fold}{name.pad_end(11)}|
    +-------+-------+-----------+
    """)
  carton.body.steps.map(
    step => (
      step.tread.length(:right),
      step.tread.length(:back),
      (step.tread.low.z - carton.bounds.low.z) / 2,
    )
  )
}

test "step has to be one of a panel's words, and a glue tab isn't one" {
  expect treads(each("step", "STEP two", "top Step-2", "step header")) == [(3, 1, 2)]
  expect treads(each("steps", "footstep", "step tab", "glue step")).is_empty()
}

test "a step has to face the top" { expect treads("step", "~").is_empty() }

test "a wall, a loose panel, or one that lies on the body's bottom isn't a step" {
  carton = folded("""
    +-------+-------+-------+-------+-------+-------+
    | base  : step  : step  : step  ~ step  | step  |
    +-------+-------+-------+-------+-------+-------+
    """)
  expect carton.body.steps.map(step => step.panel) == [2]
}
