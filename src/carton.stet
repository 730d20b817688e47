// The folded carton.
import ./flat { Rectangle }
import ./folding { Poses, fold, is_one_piece }
import ./openings { opened_squares }
import ./pattern { Panel, Pattern }
import ./space { Bounds, Point }
import ./stance { Stance }

pub type Carton {
  pub readonly pattern: Pattern,
  pub readonly stance: Stance,
  pub readonly poses: Poses,
  pub readonly bounds: Bounds,       // Around every panel but the glue tabs.
  pub readonly covered: Set<Point>,  // The squares in space that those panels fill.
  pub readonly opened: Set<Point>,   // Those that the pattern's openings land on.
}
  claim @poses.get(@stance.base) == @stance.base_pose
  claim is_one_piece(@pattern.panels, @stance.base, @poses)
  claim every point: Point {
    @covered.has(point) == is_covered(@pattern.panels, @poses, point)
  }

// Whether a panel other than a glue tab has a square here.
pub spec fn is_covered(panels: [Panel], poses: Poses, point: Point) -> Bool {
  any id, panel in panels {
    not panel.is_tab
      and poses.get(id) is some(pose)
      and any square in panel.squares { pose.puts(square, point) }
  }
}

pub fn Carton.of(take pattern: Pattern, stance: Stance) -> Carton {
  poses = fold(pattern.panels, stance.base, stance.base_pose)
  bounds = measure(pattern.panels, poses)
  covered = covered_squares(pattern.panels, poses)
  opened = opened_squares(pattern, poses, bounds)
  Carton { pattern, stance, poses, bounds, covered, opened }
}

fn measure(panels: [Panel], poses: Poses) -> Bounds {
  var corners = List<Point>()
  for id, pose in poses {
    if panels[id].is_tab { continue }

    Rectangle { low, high } = Rectangle.around(panels[id].squares)
    corners.extend([pose.place(low), pose.place(high)])
  }

  Bounds.around(corners)
}

fn covered_squares(panels: [Panel], poses: Poses) -> Set<Point> {
  claim every point: Point { result.has(point) == is_covered(panels, poses, point) }

  var covered = Set<Point>()
  for id, panel in panels {
    pose = poses.get(id) else continue
    if panel.is_tab { continue }

    for done, square in panel.squares {
      invariant every point: Point {
        covered.has(point)
          == (is_covered(panels[..id], poses, point)
            or any earlier in panel.squares[..done] { pose.puts(earlier, point) })
      }

      covered.add(pose.place(square))
    }
  }

  covered
}
