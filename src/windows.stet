// Finds the blank pieces that are cut from inside a panel, and those of them that gape where no
// side is checked.
import ./carton { Carton }
import ./flat { Heading, Spot, connected }
import ./pattern { Panel, PanelId, Pattern }
import ./space { Point, Side }

// It goes where its panel goes.
pub data Window { panel: PanelId, squares: List<Spot> }

// The windows in reading order. A piece isn't one if it reaches the outline or lies between panels.
pub fn find_windows(pattern: Pattern) -> List<Window> {
  if pattern.cutouts.is_empty() { return [] }

  var panel_around = Map<Spot, PanelId>()
  for id, panel in pattern.panels {
    for square in inner_rim(panel) { panel_around[square] = id }
  }

  // Pieces and openings that touch make one gap, so a piece needn't touch the panel itself.
  missing = pattern.cutouts.flat_map(squares => squares)
    + pattern.openings.flat_map(opening => opening.squares)
  for gap in connected(missing, _ => false) {
    id = gap.filter_map(square => copy panel_around.get(square)).first() else continue
    for square in gap { panel_around[square] = id }
  }

  pattern.cutouts.filter_map(squares => Window { panel: try panel_around.get(squares[0]), squares })
}

// The squares beside a panel that it shuts in.
fn inner_rim(panel: Panel) -> List<Spot> {
  own = Set.of(panel.squares)
  rim = panel.borders
    .map(border => border.edge.step(border.heading))
    .filter(square => not own.has(square))

  // With its neighbors, the rim hangs together round each corner. Its first square is above the
  // panel, so the first group is the outer one.
  neighbors = rim.flat_map(square => Heading.all.map(heading => square.next(heading)))
  band = rim + neighbors.filter(square => not own.has(square))
  outer = Set.of(connected(band, _ => false)[0])
  rim.filter(square => not outer.has(square))
}

// Whether a square of the window ends up here, with no card on it, where no side is checked.
spec fn gapes_at(carton: Carton, window: Window, point: Point) -> Bool {
  carton.pattern.panels.get(window.panel) is some(panel)
    and not panel.is_tab
    and carton.poses.get(window.panel) is some(pose)
    and (any square in window.squares { pose.puts(square, point) })
    and not carton.covered.has(point)
    and every side: Side { not carton.body.has_on_side(side, point) }
}

pub spec fn lists_windows(carton: Carton, listed: [Window]) -> Bool {
  every window: Window {
    listed.has(window)
      == (carton.windows.has(window) and any point: Point { gapes_at(carton, window, point) })
  }
}

pub fn uncovered_windows(carton: Carton) -> List<Window> {
  claim lists_windows(carton, result)

  carton.windows.filter(window => is_gaping(carton, window))
}

fn is_gaping(carton: Carton, window: Window) -> Bool {
  claim result == any point: Point { gapes_at(carton, window, point) }

  gaping_squares(carton, window).first() is not none
}

pub fn gaping_squares(carton: Carton, window: Window) -> List<Point> {
  claim every point: Point { result.has(point) == gapes_at(carton, window, point) }

  pose = carton.poses.get(window.panel) else return []
  if carton.pattern.panels[window.panel].is_tab { return [] }

  window.squares
    .map(square => pose.place(square))
    .filter(point => not carton.covered.has(point) and not carton.body.has_on_surface(point))
}
