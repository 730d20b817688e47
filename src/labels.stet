// Checks which way up the printing ends.
import ./carton { Carton }
import ./flat { Heading }
import ./pattern { PanelId }
import ./space { Pose, Side, opposite }

pub type Tilt = upside_down | sideways

pub data TiltedLabel { panel: PanelId, arrow: Heading, tilt: Tilt }

// Where the top of the print should point on a panel that faces this way, if it matters. A lid is
// read from the front, so it has a right way up only when the user has said where the front is.
fn proper_direction(facing: Side, has_front: Bool) -> Side? {
  match facing {
    :front | :right | :back | :left => :top
    :top => if has_front { :back } else { none }
    :bottom => none
  }
}

fn tilt_of(pose: Pose, arrow: Heading, has_front: Bool) -> Tilt? {
  claim every tilt: Tilt { (result == tilt) == has_tilt(pose, arrow, has_front, tilt) }

  proper = try proper_direction(pose.facing(), has_front)
  actual = pose.toward(arrow)
  if actual == proper {
    none
  } else if actual == opposite(proper) {
    :upside_down
  } else {
    :sideways
  }
}

// How far the tip of an arrow is above its tail: 1, 0 or -1.
spec fn rise(pose: Pose, arrow: Heading) -> Int {
  pose.across.dz * arrow.dx + pose.down.dz * arrow.dy
}

// How much further back its tip is than its tail.
spec fn reach(pose: Pose, arrow: Heading) -> Int {
  pose.across.dy * arrow.dx + pose.down.dy * arrow.dy
}

// On a wall, an arrow is upside down if it falls. On a lid, it's upside down if it points at
// someone who stands at the chosen front.
spec fn has_tilt(pose: Pose, arrow: Heading, has_front: Bool, tilt: Tilt) -> Bool {
  opaque

  is_wall = pose.across.dz != 0 or pose.down.dz != 0
  is_judged = is_wall or (pose.facing() == :top and has_front)
  uprightness = if is_wall { rise(pose, arrow) } else { reach(pose, arrow) }
  is_judged and match tilt {
    :upside_down => uprightness < 0
    :sideways => uprightness == 0
  }
}

// Whether the arrow was drawn, and ends up with that tilt.
pub spec fn is_tilted(carton: Carton, label: TiltedLabel) -> Bool {
  carton.pattern.panels.get(label.panel) is some(panel)
    and panel.arrows.has(label.arrow)
    and carton.poses.get(label.panel) is some(pose)
    and has_tilt(pose, label.arrow, carton.stance.front is not none, label.tilt)
}

pub spec fn lists_tilted_labels(carton: Carton, listed: [TiltedLabel]) -> Bool {
  every label: TiltedLabel { listed.has(label) == is_tilted(carton, label) }
}

pub fn tilted_labels(carton: Carton) -> List<TiltedLabel> {
  claim lists_tilted_labels(carton, result)

  ids = carton.pattern.ids()

  // Every tilted label's panel is looked at.
  prove every label: TiltedLabel {
    if is_tilted(carton, label) { label.panel < ids.size and ids[label.panel] == label.panel }
  }

  ids.flat_map(id => tilted_on(carton, id))
}

fn tilted_on(carton: Carton, id: PanelId) -> List<TiltedLabel> {
  claim every label: TiltedLabel {
    result.has(label) == (label.panel == id and is_tilted(carton, label))
  }

  pose = carton.poses.get(id) else return []
  has_front = carton.stance.front is not none
  carton.pattern.panels[id].arrows.filter_map(arrow => TiltedLabel {
    panel: id,
    arrow,
    tilt: try tilt_of(pose, arrow, has_front),
  })
}
