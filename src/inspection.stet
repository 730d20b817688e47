// Gathers everything that's wrong with a carton.
import ./carton { Carton }
import ./contacts { crossings }
import ./folding { Tear, all_folds_are_made, first_tear }
import ./labels { TiltedLabel, tilted_labels }
import ./pattern { PanelId }
import ./sides { Area, uncovered_areas }
import ./tabs { MisplacedTab, misplaced_tabs }

pub type Outcome = tears(Tear) | folds(Faults)

pub data Faults {
  loose: List<PanelId>,  // No folds join these to the base.
  stays_flat: Bool,
  crossings: List<(PanelId, PanelId)>,
  uncovered: List<Area>,
  tabs: List<MisplacedTab>,
  labels: List<TiltedLabel>,
}

// A carton that tears has no shape, so nothing more is looked for.
pub fn inspect(carton: Carton) -> Outcome {
  claim (result is :folds(_)) == all_folds_are_made(carton.pattern.panels, carton.poses)

  if first_tear(carton.pattern.panels, carton.poses) is some(tear) { return :tears(tear) }

  :folds(Faults {
    loose: carton.pattern.ids().filter(id => not carton.poses.has(id)),
    stays_flat: carton.bounds.length(:top) == 0,
    crossings: crossings(carton),
    uncovered: uncovered_areas(carton),
    tabs: misplaced_tabs(carton),
    labels: tilted_labels(carton),
  })
}
