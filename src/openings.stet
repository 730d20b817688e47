// Works out where the openings that are drawn in the pattern end up.
import ./flat { reversed }
import ./folding { Poses }
import ./pattern { Border, Opening, Pattern }
import ./space { Bounds, Point, Pose }

// An opening has no card to carry it, so it goes along with the panels around it. Each of its
// squares takes the first of their poses that puts it on a side of the carton. That lets a window
// wrap round a corner, while no square is used twice.
pub fn opened_squares(pattern: Pattern, poses: Poses, bounds: Bounds) -> Set<Point> {
  var opened = Set<Point>()
  for opening in pattern.openings {
    guides = guiding_poses(pattern, poses, opening)
    for square in opening.squares {
      guide = guides.first_where(pose => bounds.has_on_surface(pose.place(square))) else continue
      opened.add(guide.place(square))
    }
  }

  opened
}

// A dotted line says where the opening goes, so those come first, and then the longest borders.
fn guiding_poses(pattern: Pattern, poses: Poses, opening: Opening) -> List<Pose> {
  var lengths = Map<(Bool, Pose), Int>()
  for border in opening.borders {
    pose = pose_across(pattern, poses, border) else continue
    lengths.increment((border.line is :cut, pose))
  }

  lengths.entry_list().sorted_by(entry => (entry.key.0, -entry.value)).map(entry => entry.key.1)
}

// Across a cut an opening carries straight on from its neighbor, and across a fold it turns.
fn pose_across(pattern: Pattern, poses: Poses, border: Border) -> Pose? {
  neighbor = try border.neighbor
  if pattern.panels[neighbor].is_tab { return none }

  pose = try poses.get(neighbor)
  match border.line {
    :cut => pose
    :fold => pose.folded(border.edge, reversed(border.heading))
  }
}
