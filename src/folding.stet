// Folds each panel into place, working outward from the base.
import ./flat { Spot }
import ./pattern { Border, Panel, PanelId }
import ./space { Bend, Pose, is_hinged }

pub type Poses = Map<PanelId, Pose>

// A fold that can't be a right angle once the other folds are made, so the card would tear.
pub data Tear { panel: PanelId, neighbor: PanelId, edge: Spot }

// The panel that hangs from this border, and which way it bends, if it's a fold.
fn hanging_from(border: Border) -> (PanelId, Bend)? {
  match border.line {
    :fold(bend) => (try border.neighbor, bend)
    :cut => none
  }
}

// Whether these panels come away from all the others once the solid lines are cut.
pub spec fn comes_away(panels: [Panel], piece: Set<PanelId>) -> Bool {
  every id, panel in panels {
    every border in panel.borders {
      if piece.has(id) and border.line is :fold(_) and border.neighbor is some(neighbor) {
        piece.has(neighbor)
      }
    }
  }
}

// Whether the placed panels all stay with the base, however the card comes apart.
pub spec fn is_one_piece(panels: [Panel], base: PanelId, poses: Poses) -> Bool {
  every piece: Set<PanelId> {
    if piece.has(base) and comes_away(panels, piece) {
      every id, _ in poses { piece.has(id) }
    }
  }
}

// Returns a pose for each panel that folds join to the base.
pub fn fold(panels: [Panel], base: PanelId, base_pose: Pose) -> Poses {
  require base < panels.size
  claim result.get(base) == base_pose

  // A cut is never bent: nothing is placed but the piece of card that the base is part of.
  claim is_one_piece(panels, base, result)

  var poses = Map<PanelId, Pose>(), waiting = Deque<PanelId>()
  poses[base] = base_pose
  waiting.push_back(base)
  while waiting.pop_front() is some(id) {
    invariant poses.get(base) == base_pose and is_one_piece(panels, base, poses)

    pose = poses.get(id) else panic("a panel is placed before it waits")
    for border in panels[id].borders {
      invariant poses.has(id) and poses.get(base) == base_pose and is_one_piece(panels, base, poses)

      (neighbor, bend) = hanging_from(border) else continue
      if not poses.has(neighbor) {
        poses[neighbor] = pose.folded(border.edge, border.heading, bend)
        waiting.push_back(neighbor)
      }
    }
  }

  poses
}

// Whether every fold between a placed panel and another panel is a right angle, bent as it's drawn.
pub spec fn all_folds_are_made(panels: [Panel], poses: Poses) -> Bool {
  every id, panel in panels {
    every border in panel.borders {
      if poses.get(id) is some(near)
          and border.line is :fold(bend)
          and border.neighbor is some(neighbor) {
        poses.get(neighbor) is some(far) and is_hinged(near, far, border.edge, border.heading, bend)
      }
    }
  }
}

// Whether the tear names a fold between its two panels, and that isn't bent as it's drawn.
pub spec fn is_torn(panels: [Panel], poses: Poses, tear: Tear) -> Bool {
  panels.get(tear.panel) is some(panel)
    and poses.get(tear.panel) is some(near)
    and any border in panel.borders {
      border.edge == tear.edge
        and border.line is :fold(bend)
        and border.neighbor == tear.neighbor
        and not (poses.get(tear.neighbor) is some(far)
          and is_hinged(near, far, border.edge, border.heading, bend))
    }
}

// `fold` reaches each panel by one fold. Where folds form a ring, the others have to agree with it.
pub fn first_tear(panels: [Panel], poses: Poses) -> Tear? {
  claim (result is none) == all_folds_are_made(panels, poses)
  claim if result is some(tear) { is_torn(panels, poses, tear) }

  for id, panel in panels {
    pose = poses.get(id) else continue
    for border in panel.borders {
      (neighbor, bend) = hanging_from(border) else continue
      if poses.get(neighbor) != pose.folded(border.edge, border.heading, bend) {
        return Tear { panel: id, neighbor, edge: border.edge }
      }
    }
  }

  none
}
