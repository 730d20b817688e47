// Puts what was found into words.
part proofs/report

import unicode
import ./carton { Carton }
import ./contacts { outermost, overlaps }
import ./flat { Rectangle, Spot }
import ./folding { Tear }
import ./inspection { Faults, Outcome }
import ./labels { TiltedLabel }
import ./lettering { draw_pattern, seams_have_room }
import ./pattern { PanelId, Pattern }
import ./seams { Lip, Seam, find_seams, letter }
import ./sides { Area }
import ./space { Bounds, Side }
import ./steps { Step }
import ./tabs { MisplacedTab }
import ./views { draw_views }
import ./windows { Window }

pub data Report { text: Text, is_sound: Bool }

pub fn write(carton: Carton, outcome: Outcome) -> Report {
  claim result.is_sound == (outcome.problem_count() == 0)

  // It begins with the verdict, and then has every one of the problems' lines.
  claim result.text.starts_with(verdict(carton, outcome))
  claim result.text.starts_with(
    headline(carton, outcome, problem_lines(carton, outcome).size)
      + problem_list(problem_lines(carton, outcome))
  )

  problems = problem_lines(carton, outcome)
  details = match outcome {
    :tears(_) => torn_sections(carton.pattern)
    :folds(_) => folded_sections(carton)
  }

  Report {
    text: headline(carton, outcome, problems.size)
      + section("Problems", problems)
      + details.join(""),
    is_sound: problems.is_empty(),
  }
}

fn torn_sections(pattern: Pattern) -> List<Text> {
  [
    section("Panels", panel_table(pattern, _ => none)),
    section("Flat pattern", draw_pattern(pattern, [])),
  ]
}

fn folded_sections(carton: Carton) -> List<Text> {
  pattern = carton.pattern
  seams = find_seams(carton)
  proof seams_have_room(carton, outermost(carton), seams)
  [
    section("Panels", panel_table(pattern, id => whereabouts(carton, id))),
    section("Cut out", cutout_lines(pattern)),
    section("Overlaps", overlap_lines(carton)),
    section("Matching edges", seam_table(pattern, seams)),
    section("Sides, seen from outside (# is uncovered)", draw_views(carton)),
    section("Flat pattern (edges with the same letter meet)", draw_pattern(pattern, seams)),
  ]
}

fn headline(carton: Carton, outcome: Outcome, problem_count: Int) -> Text {
  claim if problem_count == outcome.problem_count() { result.starts_with(verdict(carton, outcome)) }

  match outcome {
    :tears(_) => "This carton won't fold.\n"
    :folds(_) => summary(carton, problem_count)
  }
}

fn summary(carton: Carton, problem_count: Int) -> Text {
  Carton { pattern, stance, bounds, body, .. } = carton
  problems = if problem_count == 0 { "no problems" } else { problem_count.with_noun("problem") }
  guess = if stance.is_base_guessed {
    " (the largest panel; choose another with --base)"
  } else {
    ""
  }

  front = if stance.front is some(id) {
    "panel {pattern.title(id)}"
  } else {
    "the side on the base's upper edge (choose another with --front)"
  }

  body_line = if body.box == bounds { "" } else { "Body: {dimensions(body.box)}\n" }
  """
    This carton folds, with {problems}.
    Finished size: {dimensions(bounds)}
    {body_line}{step_lines(carton)}Base: panel {pattern.title(stance.base)}{guess}
    Front: {front}

    """
}

fn step_lines(carton: Carton) -> Text {
  claim result == steps_told(carton, carton.body.steps)

  var lines = ""
  for done, step in carton.body.steps {
    invariant lines == steps_told(carton, carton.body.steps[..done])

    height = carton.body.box.low.distance_to(step.tread.low, :top) / 2
    lines.add("Step: panel {carton.pattern.title(step.panel)}, {height} high\n")
  }

  lines
}

fn dimensions(box: Bounds) -> Text {
  claim result == size_of(box)

  "{box.length(:right)} wide x {box.length(:back)} deep x {box.length(:top)} high"
}

fn problem_lines(carton: Carton, outcome: Outcome) -> List<Text> {
  claim tells_outcome(carton, outcome, result)

  match outcome {
    :folds(faults) => fault_lines(carton, faults)
    :tears(tear) => [tear_line(carton.pattern, tear)]
  }
}

fn tear_line(pattern: Pattern, tear: Tear) -> Text {
  claim tells_tear(pattern, tear, result)

  position = pattern.drawing.position_of(tear.edge)
  "Tear: the fold between panels {listing(pattern, [tear.panel, tear.neighbor])}"
    + " at {position} is in a ring of folds that can't all bend. Make one of them a cut."
}

fn fault_lines(carton: Carton, faults: Faults) -> List<Text> {
  claim result.size == faults.count() and tells_faults(carton, faults, result)

  pattern = carton.pattern
  flat: List<Text> = if faults.stays_flat { ["Flat: no wall stands up from the base."] } else { [] }
  loose = faults.loose.map(id => loose_line(pattern, id))
  crossings = faults.crossings.map(pair => crossing_line(pattern, pair))
  areas = faults.uncovered.map(area => area_line(area))
  windows = faults.windows.map(window => window_line(pattern, window))
  tabs = faults.tabs.map(tab => tab_line(pattern, tab))
  labels = faults.labels.map(label => label_line(carton, label))
  flat + loose + crossings + areas + windows + tabs + labels
}

fn loose_line(pattern: Pattern, id: PanelId) -> Text {
  claim tells_loose(pattern, id, result)

  "Loose panel: no folds join panel {pattern.title(id)} to the base."
}

fn crossing_line(pattern: Pattern, pair: (PanelId, PanelId)) -> Text {
  claim tells_crossing(pattern, pair, result)

  "Collision: panels {listing(pattern, [pair.0, pair.1])} pass through each other."
}

fn area_line(area: Area) -> Text {
  claim tells_area(area, result)

  if area.is_whole_side {
    return "Open side: nothing covers the {area.side.name} ({shape(area.squares)})."
  }

  corner = Rectangle.around(area.squares).low
  inset = if area.inset == 0 { "" } else { " set in {area.inset}," }
  "Uncovered area: {shape(area.squares)} on the {area.side.name},{inset}"
    + " from column {corner.x / 2 + 1}, row {corner.y / 2 + 1} of its view."
}

fn window_line(pattern: Pattern, window: Window) -> Text {
  claim tells_window(pattern, window, result)

  position = pattern.drawing.position_of(window.squares[0])
  "Uncovered area: {shape(window.squares)} cut out of panel {pattern.title(window.panel)}"
    + " at {position}."
}

fn tab_line(pattern: Pattern, tab: MisplacedTab) -> Text {
  claim tells_tab(pattern, tab, result)

  size = pattern.panels[tab.panel].squares.size
  detail = if tab.unsupported == size {
    "doesn't land on any panel"
  } else {
    "has no panel behind {tab.unsupported} of its {size} squares"
  }

  "Misplaced glue tab: panel {pattern.title(tab.panel)} {detail}."
}

fn label_line(carton: Carton, label: TiltedLabel) -> Text {
  claim tells_label(carton, label, result)

  pose = carton.poses.get(label.panel) else panic("only a placed panel's labels are judged")
  kind = match label.tilt {
    :upside_down => "Upside-down"
    :sideways => "Sideways"
  }

  "{kind} label: the {label.arrow.arrow} on panel {carton.pattern.title(label.panel)}"
    + " ends up on the {pose.facing().name}, pointing to the {pose.toward(label.arrow).name}."
}

// A section comes after a blank line, and is left out if it has no lines of its own.
fn section(heading: Str, lines: [Text]) -> Text {
  claim if heading == "Problems" { result == problem_list(lines) }

  if lines.is_empty() { return "" }

  var text = "\n{heading}\n"
  for line in lines {
    text.add(if line.is_empty() { "\n" } else { "  {line}\n" })
  }

  text
}

// Such as "3 x 2", or "5 squares within 3 x 2" for a shape that isn't a rectangle.
fn shape(squares: [Spot]) -> Text {
  claim any box: Rectangle {
    box.fits(squares) and result == shape_within(box, squares.size)
  }

  bounds = Rectangle.around(squares)
  size = "{bounds.width()} x {bounds.height()}"
  is_rectangle = squares.size == bounds.width() * bounds.height()
  if is_rectangle { size } else { "{squares.size.with_noun("square")} within {size}" }
}

// Such as "1 lid, 4 flap and 7".
fn listing(pattern: Pattern, ids: [PanelId]) -> Text {
  require ids.size > 1
  claim if ids is [one, other] {
    result == title(pattern, one) + " and " + title(pattern, other)
  }

  titles = ids.map(id => pattern.title(id))
  "{titles[..titles.size - 1].join(", ")} and {titles[titles.size - 1]}"
}

fn overlap_lines(carton: Carton) -> List<Text> {
  overlaps(carton).map(
    overlap => "{listing(carton.pattern, overlap.panels)}: {overlap.squares.with_noun("square")}"
  )
}

fn whereabouts(carton: Carton, id: PanelId) -> Text {
  pose = carton.poses.get(id) else return "loose"
  "faces the {pose.facing().name}"
}

fn panel_table(pattern: Pattern, remark: fn(PanelId) -> Text?) -> List<Text> {
  var rows = List<List<Text>>()
  for id, panel in pattern.panels {
    position = pattern.drawing.position_of(panel.squares[0])
    var row: List<Text> = [pattern.title(id), shape(panel.squares), "{position}"]
    if remark(id) is some(text) { row.push(text) }
    row.push(panel.wordings.join(" "))
    rows.push(row)
  }

  aligned(rows)
}

fn aligned(rows: [List<Text>]) -> List<Text> {
  unicode.format_table(rows, []).lines().map(line => copy line.trim_end())
}

fn seam_table(pattern: Pattern, seams: [Seam]) -> List<Text> {
  aligned(List.filled_by(seams.size, index => {
    edges = seams[index].lips.map(lip => edge_name(pattern, lip))
    [letter(index), "{seams[index].length} long", edges.join(" = ")]
  }))
}

fn edge_name(pattern: Pattern, lip: Lip) -> Text {
  other = lip.joined_to else return pattern.title(lip.panel)
  if other == lip.panel {
    "slit in {pattern.title(other)}"
  } else {
    "fold of {listing(pattern, [lip.panel, other])}"
  }
}

fn cutout_lines(pattern: Pattern) -> List<Text> {
  pattern.cutouts.map(squares => "{shape(squares)} at {pattern.drawing.position_of(squares[0])}")
}
