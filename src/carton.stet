// The folded carton.
import ./flat { Rectangle }
import ./folding { Poses, fold, is_one_piece }
import ./pattern { Panel, Pattern }
import ./space { Bounds, Point }
import ./stance { Stance }

pub type Carton {
  pub readonly pattern: Pattern,
  pub readonly stance: Stance,
  pub readonly poses: Poses,
  pub readonly bounds: Bounds,
}
  claim @poses.get(@stance.base) == @stance.base_pose
  claim is_one_piece(@pattern.panels, @stance.base, @poses)

pub fn Carton.of(take pattern: Pattern, stance: Stance) -> Carton {
  poses = fold(pattern.panels, stance.base, stance.base_pose)
  bounds = measure(pattern.panels, poses)
  Carton { pattern, stance, poses, bounds }
}

fn measure(panels: [Panel], poses: Poses) -> Bounds {
  var corners = List<Point>()
  for id, pose in poses {
    Rectangle { low, high } = Rectangle.around(panels[id].squares)
    corners.extend([pose.place(low), pose.place(high)])
  }

  Bounds.around(corners)
}
