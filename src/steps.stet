// Finds the panels that lower the body's top, as the tiers of a display do.
import ./flat { Spot }
import ./folding { Poses }
import ./pattern { Panel, PanelId }
import ./space { Bounds, Pose, Side }

pub data Step {
  panel: PanelId,
  tread: Bounds,  // The smallest rectangle that holds the panel, where that ends up.
}

// Whether the panel says step, isn't a glue tab, and ends up facing the top above this bottom.
spec fn is_step(panels: [Panel], poses: Poses, bottom: Int, id: PanelId) -> Bool {
  panels.get(id) is some(panel)
    and panel.says_step
    and not panel.is_tab
    and poses.get(id) is some(pose)
    and pose.facing() == :top
    and any square in panel.squares { pose.reach(square, :top) > bottom }
}

// Whether the squares reach each side of the bounds, and no further.
spec fn fits(bounds: Bounds, squares: [Spot], pose: Pose) -> Bool {
  every side: Side {
    (every square in squares { pose.reach(square, side) <= bounds.reach(side) })
      and any square in squares { pose.reach(square, side) == bounds.reach(side) }
  }
}

spec fn fits_tread(panels: [Panel], poses: Poses, step: Step) -> Bool {
  panels.get(step.panel) is some(panel)
    and poses.get(step.panel) is some(pose)
    and fits(step.tread, panel.squares, pose)
}

// Whether these are just the steps, in panel order.
pub spec fn are_steps(panels: [Panel], poses: Poses, bottom: Int, steps: [Step]) -> Bool {
  (every id: PanelId {
    (any step in steps { step.panel == id }) == is_step(panels, poses, bottom, id)
  })
    and (every step in steps { fits_tread(panels, poses, step) })
    and every at in 1..steps.size { steps[at - 1].panel < steps[at].panel }
}

pub fn find_steps(panels: [Panel], poses: Poses, bottom: Int) -> List<Step> {
  proved require every panel in panels {
    every square in panel.squares { square.is_square() }
  }

  claim are_steps(panels, poses, bottom, result)

  var steps = List<Step>()
  for id, panel in panels {
    invariant every other: PanelId {
      (any step in steps { step.panel == other })
        == (other < id and is_step(panels, poses, bottom, other))
    }

    pose = poses.get(id) else continue
    if not panel.says_step or panel.is_tab or pose.facing() != :top { continue }

    tread = bounds_of(panel.squares, pose)
    if tread.high.z > bottom { steps.push(Step { panel: id, tread }) }
  }

  steps
}

fn bounds_of(squares: [Spot], pose: Pose) -> Bounds {
  proved require every square in squares { square.is_square() }
  claim fits(result, squares, pose)

  (one, other) = pose.far_corners(squares)
  Bounds.around([one, other])
}
