// Works out where the openings that are drawn in the pattern end up.
import ./flat { Spot, reversed }
import ./folding { Poses }
import ./pattern { Border, Opening, Pattern }
import ./space { Bounds, Point, Pose, is_hinged }

// Where each square of the openings ends up, if it's on a side of the carton.
pub type Landings = Map<Spot, Point>

// Whether the pose carries straight on from the panel beyond a cut, or hangs from it by a fold.
spec fn follows(pattern: Pattern, poses: Poses, border: Border, guide: Pose) -> Bool {
  neighbor = border.neighbor else return false
  panel = pattern.panels.get(neighbor) else return false
  pose = poses.get(neighbor) else return false
  not panel.is_tab and match border.line {
    :cut => guide == pose
    :fold => is_hinged(pose, guide, border.edge, reversed(border.heading))
  }
}

spec fn is_guide(pattern: Pattern, poses: Poses, opening: Opening, guide: Pose) -> Bool {
  any border in opening.borders { follows(pattern, poses, border, guide) }
}

// Whether only squares that were marked as open land, each where a panel beside its opening puts
// it.
pub spec fn are_marked(pattern: Pattern, poses: Poses, landings: Landings) -> Bool {
  every square, point in landings {
    any opening in pattern.openings {
      opening.squares.has(square) and any guide: Pose {
        is_guide(pattern, poses, opening, guide) and guide.puts(square, point)
      }
    }
  }
}

// Whether each square of the opening that a panel beside it would put on a side has landed on one.
spec fn has_landed(
  pattern: Pattern,
  poses: Poses,
  bounds: Bounds,
  opening: Opening,
  landings: Landings,
) -> Bool {
  every square in opening.squares {
    every guide: Pose, point: Point {
      if is_guide(pattern, poses, opening, guide)
          and guide.puts(square, point)
          and bounds.has_on_surface(point) {
        landings.has(square)
      }
    }
  }
}

// An opening has no card to carry it, so it goes along with the panels around it. Each of its
// squares takes the first of their poses that puts it on a side of the carton. That lets a window
// wrap round a corner, while no square is used twice.
pub fn land_openings(pattern: Pattern, poses: Poses, bounds: Bounds) -> Landings {
  claim are_marked(pattern, poses, result)
  claim every _, point in result { bounds.has_on_surface(point) }
  claim every opening in pattern.openings { has_landed(pattern, poses, bounds, opening, result) }

  var landings = Map<Spot, Point>()
  for done, opening in pattern.openings {
    invariant are_marked(pattern, poses, landings)
    invariant every earlier in pattern.openings[..done] {
      has_landed(pattern, poses, bounds, earlier, landings)
    }

    guides = guiding_poses(pattern, poses, opening)
    for tried, square in opening.squares {
      invariant every earlier in opening.squares[..tried] {
        landings.has(earlier) or every guide in guides {
          every point: Point {
            if guide.puts(earlier, point) { not bounds.has_on_surface(point) }
          }
        }
      }

      invariant are_marked(pattern, poses, landings)
      invariant every earlier in pattern.openings[..done] {
        has_landed(pattern, poses, bounds, earlier, landings)
      }

      guide = guides.first_where(pose => bounds.has_on_surface(pose.place(square))) else continue
      landings[square] = guide.place(square)
    }
  }

  landings
}

// A dotted line says where the opening goes, so those come first, and then the longest borders.
fn guiding_poses(pattern: Pattern, poses: Poses, opening: Opening) -> List<Pose> {
  claim every guide: Pose {
    result.has(guide) == is_guide(pattern, poses, opening, guide)
  }

  var lengths = Map<(Bool, Pose), Int>()
  for done, border in opening.borders {
    invariant every guide: Pose {
      (lengths.has((false, guide)) or lengths.has((true, guide)))
        == any earlier in opening.borders[..done] { follows(pattern, poses, earlier, guide) }
    }

    pose = pose_across(pattern, poses, border) else continue
    lengths.increment((border.line is :cut, pose))
  }

  entries = lengths.entry_list().sorted_by(entry => (entry.key.0, -entry.value))

  entries.map(entry => entry.key.1)
}

// Across a cut an opening carries straight on from its neighbor, and across a fold it turns.
fn pose_across(pattern: Pattern, poses: Poses, border: Border) -> Pose? {
  claim every guide: Pose { (result == guide) == follows(pattern, poses, border, guide) }

  neighbor = try border.neighbor
  if pattern.panels[neighbor].is_tab { return none }

  pose = try poses.get(neighbor)
  match border.line {
    :cut => pose
    :fold => pose.folded(border.edge, reversed(border.heading))
  }
}
