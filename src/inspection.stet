// Gathers everything that's wrong with a carton.
import ./carton { Carton, is_covered }
import ./contacts { crossings }
import ./folding { Tear, all_folds_are_made, first_tear, is_torn }
import ./labels { TiltedLabel, lists_tilted_labels, tilted_labels }
import ./pattern { PanelId }
import ./sides { Area, lists_holes, uncovered_areas }
import ./space { Point, Side }
import ./tabs { MisplacedTab, lands_flat, lists_misplaced_tabs, misplaced_tabs }
import ./windows { Window, lists_windows, uncovered_windows }

pub type Outcome = tears(Tear) | folds(Faults)

pub data Faults {
  loose: List<PanelId>,  // No folds join these to the base.
  stays_flat: Bool,
  crossings: List<(PanelId, PanelId)>,
  uncovered: List<Area>,
  windows: List<Window>,  // Those that are uncovered off the body's sides.
  tabs: List<MisplacedTab>,
  labels: List<TiltedLabel>,
}

pub spec fn Outcome.problem_count(self) -> Int {
  match self {
    :tears(_) => 1
    :folds(faults) => faults.count()
  }
}

pub spec fn Faults.count(self) -> Int {
  flat = if @stays_flat { 1 } else { 0 }
  flat + @loose.size + @crossings.size + @uncovered.size + @windows.size + @tabs.size + @labels.size
}

// Whether just the panels that have no place are in the list.
pub spec fn lists_loose_panels(carton: Carton, listed: [PanelId]) -> Bool {
  every id: PanelId {
    listed.has(id) == (id < carton.pattern.panels.size and not carton.poses.has(id))
  }
}

// Whether each square of the body's surface has card on it, or is meant to be open.
spec fn is_closed(carton: Carton) -> Bool {
  opaque

  every side: Side, point: Point {
    if carton.body.has_on_side(side, point) {
      is_covered(carton.pattern.panels, carton.poses, point)
        or carton.opened.has(point)
        or carton.pattern.drawing.open_sides.has(side)
    }
  }
}

// Whether each panel has a place, and each square of a tab is against one that isn't a tab.
spec fn is_glued(carton: Carton) -> Bool {
  opaque

  every id, panel in carton.pattern.panels {
    carton.poses.get(id) is some(pose) and every square in panel.squares {
      not panel.is_tab or any point: Point {
        pose.puts(square, point) and is_covered(carton.pattern.panels, carton.poses, point)
      }
    }
  }
}

spec fn has_no_bare_window(carton: Carton) -> Bool {
  opaque

  every window in carton.windows {
    every square in window.squares {
      every point: Point {
        if carton.pattern.panels.get(window.panel) is some(panel)
            and not panel.is_tab
            and carton.poses.get(window.panel) is some(pose)
            and pose.puts(square, point) {
          is_covered(carton.pattern.panels, carton.poses, point) or any side: Side {
            carton.body.has_on_side(side, point)
              and (carton.opened.has(point) or carton.pattern.drawing.open_sides.has(side))
          }
        }
      }
    }
  }
}

// A carton that tears has no shape, so nothing more is looked for.
pub fn inspect(carton: Carton) -> Outcome {
  claim (result is :folds(_)) == all_folds_are_made(carton.pattern.panels, carton.poses)
  claim if result is :folds(faults) {
    lists_misplaced_tabs(carton, faults.tabs)
      and lists_holes(carton, faults.uncovered)
      and lists_windows(carton, faults.windows)
      and lists_tilted_labels(carton, faults.labels)
      and lists_loose_panels(carton, faults.loose)
      and faults.stays_flat == (carton.bounds.low.z == carton.bounds.high.z)
  }

  claim if result is :tears(tear) { is_torn(carton.pattern.panels, carton.poses, tear) }

  // Nobody is told that a carton is fine while its goods could fall out, or it can't be glued.
  claim if result.problem_count() == 0 { is_closed(carton) and is_glued(carton) }

  // Nor while there's an unmarked window in one of its panels, wherever that ends up.
  claim if result.problem_count() == 0 { has_no_bare_window(carton) }

  if first_tear(carton.pattern.panels, carton.poses) is some(tear) { return :tears(tear) }

  faults = Faults {
    loose: carton.pattern.ids().filter(id => not carton.poses.has(id)),
    stays_flat: carton.bounds.length(:top) == 0,
    crossings: crossings(carton),
    uncovered: uncovered_areas(carton),
    windows: uncovered_windows(carton),
    tabs: misplaced_tabs(carton),
    labels: tilted_labels(carton),
  }

  proof closed_unless_listed(carton, faults.uncovered, faults.windows)
  proof glued_unless_listed(carton, faults.tabs, faults.loose)
  :folds(faults)
}

proof fn closed_unless_listed(carton: Carton, areas: [Area], windows: [Window]) {
  require lists_holes(carton, areas), lists_windows(carton, windows)
  claim if areas.size == 0 { is_closed(carton) }
  claim if areas.size == 0 and windows.size == 0 { has_no_bare_window(carton) }
}

proof fn glued_unless_listed(carton: Carton, tabs: [MisplacedTab], loose: [PanelId]) {
  require lists_misplaced_tabs(carton, tabs), lists_loose_panels(carton, loose)
  claim if tabs.size == 0 and loose.size == 0 { is_glued(carton) }

  prove every id, panel in carton.pattern.panels {
    if tabs.size == 0 and panel.is_tab { lands_flat(carton, id, panel) }
  }

  prove every point in carton.covered { is_covered(carton.pattern.panels, carton.poses, point) }
}
