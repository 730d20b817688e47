// Checks that glue tabs have something to stick to.
import ./carton { Carton }
import ./pattern { Panel, PanelId }

pub data MisplacedTab {
  panel: PanelId,
  unsupported: Int,  // How many of its squares have no panel against them.
}

// Whether the panel has a place in the carton, and every square of it is covered there. Only panels
// that aren't tabs cover, so a tab can't support itself or another tab.
pub spec fn lands_flat(carton: Carton, id: PanelId, panel: Panel) -> Bool {
  carton.poses.get(id) is some(pose) and every square in panel.squares {
    any point in carton.covered { pose.puts(square, point) }
  }
}

// How many of the panel's squares have no panel against them.
spec fn bare_squares(carton: Carton, id: PanelId, panel: Panel) -> Int {
  pose = carton.poses.get(id) else return panel.squares.size
  panel.squares.count(square => not any point in carton.covered { pose.puts(square, point) })
}

// Whether just the tabs that don't land flat are in the list, each with its count.
pub spec fn lists_misplaced_tabs(carton: Carton, listed: [MisplacedTab]) -> Bool {
  (every id, panel in carton.pattern.panels {
    (any tab in listed { tab.panel == id }) == (panel.is_tab and not lands_flat(carton, id, panel))
  })
    and every tab in listed {
      carton.pattern.panels.get(tab.panel) is some(panel)
        and tab.unsupported == bare_squares(carton, tab.panel, panel)
    }
}

pub fn misplaced_tabs(carton: Carton) -> List<MisplacedTab> {
  claim lists_misplaced_tabs(carton, result)

  var misplaced = List<MisplacedTab>()
  for id, panel in carton.pattern.panels {
    invariant every tab in misplaced { tab.panel < id }

    if not panel.is_tab { continue }

    if unsupported_squares(carton, id, panel) is some(unsupported) {
      misplaced.push(MisplacedTab { panel: id, unsupported })
    }
  }

  misplaced
}

// Returns none if the panel lands flat.
fn unsupported_squares(carton: Carton, id: PanelId, panel: Panel) -> Int? {
  claim (result is none) == lands_flat(carton, id, panel)
  claim if result is some(count) { count == bare_squares(carton, id, panel) }

  pose = carton.poses.get(id) else return panel.squares.size
  count = panel.squares.count(square => not carton.covered.has(pose.place(square)))
  if count > 0 { count } else { none }
}
