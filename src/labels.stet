// Checks which way up the printing ends.
import ./carton { Carton }
import ./flat { Heading }
import ./pattern { PanelId }
import ./space { Pose, Side, opposite }

pub type Tilt = upside_down | sideways

pub data TiltedLabel { panel: PanelId, arrow: Heading, tilt: Tilt }

// Where the top of the print should point on a panel that faces this way, if it matters. A lid is
// read from the front, so it has a right way up only when the user has said where the front is.
fn proper_direction(facing: Side, has_front: Bool) -> Side? {
  match facing {
    :front | :right | :back | :left => :top
    :top => if has_front { :back } else { none }
    :bottom => none
  }
}

fn tilt_of(pose: Pose, arrow: Heading, has_front: Bool) -> Tilt? {
  proper = try proper_direction(pose.facing(), has_front)
  actual = pose.toward(arrow)
  if actual == proper {
    none
  } else if actual == opposite(proper) {
    :upside_down
  } else {
    :sideways
  }
}

// How far the tip of an arrow is above its tail: 1, 0 or -1.
spec fn rise(pose: Pose, arrow: Heading) -> Int {
  pose.across.dz * arrow.dx + pose.down.dz * arrow.dy
}

// Whether an arrow on a wall is listed as upside down just when it falls, and as sideways just
// when it's level.
pub spec fn lists_wall_labels(carton: Carton, listed: [TiltedLabel]) -> Bool {
  every id, panel in carton.pattern.panels {
    every arrow in panel.arrows {
      if carton.poses.get(id) is some(pose) and (pose.across.dz != 0 or pose.down.dz != 0) {
        listed.has(TiltedLabel { panel: id, arrow, tilt: :upside_down }) == (rise(pose, arrow) < 0)
          and listed.has(TiltedLabel { panel: id, arrow, tilt: :sideways })
            == (rise(pose, arrow) == 0)
      }
    }
  }
}

pub fn tilted_labels(carton: Carton) -> List<TiltedLabel> {
  claim lists_wall_labels(carton, result)

  carton.pattern.ids().flat_map(id => tilted_on(carton, id))
}

fn tilted_on(carton: Carton, id: PanelId) -> List<TiltedLabel> {
  pose = carton.poses.get(id) else return []
  has_front = carton.stance.front is not none
  carton.pattern.panels[id].arrows.filter_map(arrow => TiltedLabel {
    panel: id,
    arrow,
    tilt: try tilt_of(pose, arrow, has_front),
  })
}
