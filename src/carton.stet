// The folded carton.
import ./body { Body }
import ./folding { Poses, fold, is_one_piece }
import ./openings { Landings, are_marked, land_openings }
import ./pattern { Panel, Pattern }
import ./space { Bounds, Point, Side }
import ./stance { Stance }
import ./steps { are_steps, find_steps }
import ./windows { Window, find_windows }

pub type Carton {
  pub readonly pattern: Pattern,
  pub readonly stance: Stance,
  pub readonly poses: Poses,
  pub readonly bounds: Bounds,  // Around every panel but the glue tabs.
  // The same, less any height that only headers have, and the air over steps.
  pub readonly body: Body,
  pub readonly covered: Set<Point>,  // The squares in space that those panels fill.
  pub readonly opened: Set<Point>,   // Those that the pattern's openings land on.
  pub readonly windows: List<Window>,
  landings: ProofOnly<Landings>,
}
  claim @poses.get(@stance.base) == @stance.base_pose
  claim is_one_piece(@pattern.panels, @stance.base, @poses)
  claim every point: Point {
    @covered.has(point) == is_covered(@pattern.panels, @poses, point)
  }
  claim is_snug(@pattern.panels, @poses, @bounds)
  claim is_body(@pattern.panels, @poses, @bounds, @body.box)
  claim are_steps(@pattern.panels, @poses, @bounds.low.z, @body.steps)

  // Each opened square has a square of its own in the drawing, which was marked as open.
  claim are_marked(@pattern, @poses, @landings)
  claim every point: Point {
    @opened.has(point) == any _, landing in @landings { landing == point }
  }

// Whether no panel other than a glue tab sticks out of the box, and one reaches each side of it.
pub spec fn is_snug(panels: [Panel], poses: Poses, bounds: Bounds) -> Bool {
  every side: Side {
    (every id, pose in poses {
      if panels.get(id) is some(panel) and not panel.is_tab {
        every square in panel.squares { pose.reach(square, side) <= bounds.reach(side) }
      }
    })
      and any id, pose in poses {
        panels.get(id) is some(panel)
          and not panel.is_tab
          and any square in panel.squares { pose.reach(square, side) == bounds.reach(side) }
      }
  }
}

// Whether a panel that's neither a header nor a glue tab reaches this height, or goes beyond it.
spec fn body_reaches(panels: [Panel], poses: Poses, height: Int) -> Bool {
  any id, pose in poses {
    panels.get(id) is some(panel)
      and not panel.is_tab
      and not (panel.says_header and pose.facing() is not :top | :bottom)
      and any square in panel.squares { pose.reach(square, :top) >= height }
  }
}

// Whether it's the box with its top lowered to the highest of those panels, if that leaves a
// height.
spec fn is_body(panels: [Panel], poses: Poses, bounds: Bounds, body: Bounds) -> Bool {
  body.low == bounds.low
    and body.high.x == bounds.high.x
    and body.high.y == bounds.high.y
    and body.high.z <= bounds.high.z
    and if body_reaches(panels, poses, bounds.low.z + 1) {
      body_reaches(panels, poses, body.high.z) and not body_reaches(panels, poses, body.high.z + 1)
    } else {
      body == bounds
    }
}

// Whether a panel other than a glue tab has a square here.
pub spec fn is_covered(panels: [Panel], poses: Poses, point: Point) -> Bool {
  any id, panel in panels {
    not panel.is_tab
      and poses.get(id) is some(pose)
      and any square in panel.squares { pose.puts(square, point) }
  }
}

pub fn Carton.of(take pattern: Pattern, stance: Stance) -> Carton {
  // What's known of the pattern and of the way that it stands is then known of the carton.
  claim result.pattern == old pattern and result.stance == stance
  claim result.poses == fold(result.pattern.panels, stance.base, stance.base_pose)
  claim result.windows == find_windows(result.pattern)

  poses = fold(pattern.panels, stance.base, stance.base_pose)
  bounds = measure(pattern.panels, poses)
  steps = find_steps(pattern.panels, poses, bounds.low.z)
  body = Body(measure_body(pattern.panels, poses, bounds), steps)
  covered = covered_squares(pattern.panels, poses)
  landings = land_openings(pattern, poses, bounds, body)
  opened = Set.of(landings.values())
  windows = find_windows(pattern)
  Carton {
    pattern,
    stance,
    poses,
    bounds,
    body,
    covered,
    opened,
    windows,
    landings: proof_only(landings),
  }
}

// Whether a square of this side has no card on it, and isn't meant to be open.
pub fn Carton.is_missing(self, side: Side, point: Point) -> Bool {
  not @pattern.drawing.open_sides.has(side) and not @covered.has(point) and not @opened.has(point)
}

fn measure(panels: [Panel], poses: Poses) -> Bounds {
  proved require every panel in panels {
    every square in panel.squares { square.is_square() }
  }

  claim is_snug(panels, poses, result)

  var corners = List<Point>()
  for id, pose in poses {
    invariant every side: Side {
      every corner in corners {
        any done, placed in poses {
          panels.get(done) is some(panel)
            and not panel.is_tab
            and any square in panel.squares { placed.reach(square, side) >= corner.reach(side) }
        }
      }
    }

    invariant every side: Side {
      every done, placed in poses {
        if not _rest.has(done) and panels.get(done) is some(panel) and not panel.is_tab {
          every square in panel.squares {
            any corner in corners { placed.reach(square, side) <= corner.reach(side) }
          }
        }
      }
    }

    if panels[id].is_tab { continue }

    (one, other) = pose.far_corners(panels[id].squares)
    corners.push(one)
    corners.push(other)
  }

  Bounds.around(corners)
}

fn measure_body(panels: [Panel], poses: Poses, bounds: Bounds) -> Bounds {
  proved require every panel in panels {
    every square in panel.squares { square.is_square() }
  }

  proved require is_snug(panels, poses, bounds)
  claim is_body(panels, poses, bounds, result)

  top = measure(panels, poses.filter((id, pose) => not panels[id].is_header(pose))).high.z
  if top == bounds.low.z { return bounds }
  Bounds { ..bounds, high: Point { ..bounds.high, z: top } }
}

fn covered_squares(panels: [Panel], poses: Poses) -> Set<Point> {
  claim every point: Point { result.has(point) == is_covered(panels, poses, point) }

  var covered = Set<Point>()
  for id, panel in panels {
    pose = poses.get(id) else continue
    if panel.is_tab { continue }

    for done, square in panel.squares {
      invariant every point: Point {
        covered.has(point)
          == (is_covered(panels[..id], poses, point)
            or any earlier in panel.squares[..done] { pose.puts(earlier, point) })
      }

      covered.add(pose.place(square))
    }
  }

  covered
}
