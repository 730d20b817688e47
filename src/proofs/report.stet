// What the line about each fault has to say. The panels, places and numbers are worked out here
// from the fault, without the report's own helpers.
part of report

spec fn title(pattern: Pattern, id: PanelId) -> [u8] {
  panel = pattern.panels.get(id) else return []
  if panel.name.is_empty() { "{id + 1}" } else { "{id + 1} {panel.name}" }
}

spec fn tells_tear(pattern: Pattern, tear: Tear, line: [u8]) -> Bool {
  origin = pattern.drawing.origin
  line.starts_with(
    "Tear: the fold between panels "
      + title(pattern, tear.panel)
      + " and "
      + title(pattern, tear.neighbor)
      + " at line {origin.line + tear.edge.y}, column {origin.column + 2 * tear.edge.x} "
  )
}

spec fn tells_loose(pattern: Pattern, id: PanelId, line: [u8]) -> Bool {
  line == "Loose panel: no folds join panel " + title(pattern, id) + " to the base."
}

spec fn tells_crossing(pattern: Pattern, pair: (PanelId, PanelId), line: [u8]) -> Bool {
  line
    == "Collision: panels "
      + title(pattern, pair.0)
      + " and "
      + title(pattern, pair.1)
      + " pass through each other."
}

spec fn shape_within(box: Rectangle, count: Int) -> [u8] {
  (width, height) = ((box.high.x - box.low.x) / 2, (box.high.y - box.low.y) / 2)
  if count == width * height { return "{width} x {height}" }
  decimal_with_commas(count)
    + (if count == 1 { " square" } else { " squares" })
    + " within {width} x {height}"
}

spec fn tells_area(area: Area, line: [u8]) -> Bool {
  any box: Rectangle {
    box.fits(area.squares)
      and line
        == if area.is_whole_side {
          "Open side: nothing covers the {area.side.name} ("
            + shape_within(box, area.squares.size)
            + ")."
        } else {
          "Uncovered area: "
            + shape_within(box, area.squares.size)
            + " on the {area.side.name},"
            + (if area.inset == 0 { "" } else { " set in {area.inset}," })
            + " from column {box.low.x / 2 + 1}, row {box.low.y / 2 + 1} of its view."
        }
  }
}

spec fn tells_window(pattern: Pattern, window: Window, line: [u8]) -> Bool {
  origin = pattern.drawing.origin
  first = window.squares.first() else return false
  any box: Rectangle {
    box.fits(window.squares)
      and line
        == "Uncovered area: "
          + shape_within(box, window.squares.size)
          + " cut out of panel "
          + title(pattern, window.panel)
          + " at line {origin.line + first.y}, column {origin.column + 2 * first.x}."
  }
}

spec fn tells_tab(pattern: Pattern, tab: MisplacedTab, line: [u8]) -> Bool {
  panel = pattern.panels.get(tab.panel) else return false
  line
    == "Misplaced glue tab: panel "
      + title(pattern, tab.panel)
      + if tab.unsupported == panel.squares.size {
        " doesn't land on any panel."
      } else {
        " has no panel behind {tab.unsupported} of its {panel.squares.size} squares."
      }
}

spec fn tells_label(carton: Carton, label: TiltedLabel, line: [u8]) -> Bool {
  pose = carton.poses.get(label.panel) else return false
  line
    == (if label.tilt == :upside_down { "Upside-down" } else { "Sideways" })
      + " label: the {label.arrow.arrow} on panel "
      + title(carton.pattern, label.panel)
      + " ends up on the {pose.facing().name}, pointing to the {pose.toward(label.arrow).name}."
}

// Whether each fault has a line of its own, in order, and there's no other line.
spec fn tells_faults(carton: Carton, faults: Faults, lines: [Text]) -> Bool {
  loose = if faults.stays_flat { 1 } else { 0 }
  crossings = loose + faults.loose.size
  areas = crossings + faults.crossings.size
  windows = areas + faults.uncovered.size
  tabs = windows + faults.windows.size
  labels = tabs + faults.tabs.size
  lines.size == labels + faults.labels.size
    and (not faults.stays_flat or lines[0] == "Flat: no wall stands up from the base.")
    and (every at, id in faults.loose { tells_loose(carton.pattern, id, lines[loose + at]) })
    and (every at, pair in faults.crossings {
      tells_crossing(carton.pattern, pair, lines[crossings + at])
    })
    and (every at, area in faults.uncovered { tells_area(area, lines[areas + at]) })
    and (every at, window in faults.windows {
      tells_window(carton.pattern, window, lines[windows + at])
    })
    and (every at, tab in faults.tabs { tells_tab(carton.pattern, tab, lines[tabs + at]) })
    and every at, label in faults.labels { tells_label(carton, label, lines[labels + at]) }
}

spec fn tells_outcome(carton: Carton, outcome: Outcome, lines: [Text]) -> Bool {
  lines.size == outcome.problem_count() and match outcome {
    :tears(tear) => tells_tear(carton.pattern, tear, lines[0])
    :folds(faults) => tells_faults(carton, faults, lines)
  }
}

spec fn problem_list(lines: [Text]) -> [u8] {
  if lines.size == 0 { return "" }
  "\nProblems\n"
    + lines.flat_map(line => if line.is_empty() { "\n".bytes } else { "  {line}\n".bytes })
}

spec fn verdict(carton: Carton, outcome: Outcome) -> [u8] {
  if outcome is :tears(_) { return "This carton won't fold.\n" }

  count = outcome.problem_count()
  "This carton folds, with "
    + (if count == 0 { "no" } else { decimal_with_commas(count) })
    + (if count == 1 { " problem" } else { " problems" })
    + ".\nFinished size: "
    + size_of(carton.bounds)
    + (if carton.body.box.high.z < carton.bounds.high.z {
      "\nBody: " + size_of(carton.body.box)
    } else {
      ""
    })
    + "\n"
    + steps_told(carton, carton.body.steps)
    + stance_lines(carton)
}

spec fn steps_told(carton: Carton, steps: [Step]) -> [u8] {
  steps.flat_map(
    step => "Step: panel "
      + title(carton.pattern, step.panel)
      + ", {(step.tread.low.z - carton.body.box.low.z) / 2} high\n"
  )
}

spec fn size_of(box: Bounds) -> [u8] {
  Bounds { low, high } = box
  "{(high.x - low.x) / 2} wide x {(high.y - low.y) / 2} deep x {(high.z - low.z) / 2} high"
}

spec fn stance_lines(carton: Carton) -> [u8] {
  Carton { pattern, stance, .. } = carton
  "Base: panel "
    + title(pattern, stance.base)
    + (if stance.is_base_guessed { " (the largest panel; choose another with --base)" } else { "" })
    + "\nFront: "
    + (if stance.front is some(id) {
      "panel " + title(pattern, id)
    } else {
      "the side on the base's upper edge (choose another with --front)"
    })
    + "\n"
}
