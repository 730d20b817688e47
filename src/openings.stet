// Works out where the openings that are drawn in the pattern end up.
import ./body { Body }
import ./drawing { Drawing }
import ./flat { Heading, Spot, reversed }
import ./folding { Poses }
import ./pattern { Border, Opening, Pattern }
import ./space { Bounds, Point, Pose, is_hinged }

// Where each square of the openings ends up, if it's on a side of the body.
pub type Landings = Map<Spot, Point>

// Whether the pose carries straight on from the panel beyond a cut, or hangs from it by a fold.
spec fn follows(pattern: Pattern, poses: Poses, border: Border, guide: Pose) -> Bool {
  neighbor = border.neighbor else return false
  panel = pattern.panels.get(neighbor) else return false
  pose = poses.get(neighbor) else return false
  not panel.is_tab and match border.line {
    :cut => guide == pose
    :fold(bend) => is_hinged(pose, guide, border.edge, reversed(border.heading), bend)
  }
}

spec fn is_guide(pattern: Pattern, poses: Poses, opening: Opening, guide: Pose) -> Bool {
  any border in opening.borders { follows(pattern, poses, border, guide) }
}

// Whether only squares that were marked as open land, each where a panel beside its opening puts
// it.
pub spec fn are_marked(pattern: Pattern, poses: Poses, landings: Landings) -> Bool {
  every square, point in landings {
    any opening in pattern.openings {
      opening.squares.has(square) and any guide: Pose {
        is_guide(pattern, poses, opening, guide) and guide.puts(square, point)
      }
    }
  }
}

// Whether the square is beyond a fold that touches the opening, from a panel with this pose.
spec fn is_round_corner(
  pattern: Pattern,
  poses: Poses,
  opening: Opening,
  guide: Pose,
  square: Spot,
) -> Bool {
  any border in opening.borders {
    follows(pattern, poses, border, guide) and any heading: Heading {
      ends_at_fold(pattern.drawing, border, heading) and is_beyond(square, border.edge, heading)
    }
  }
}

// Whether a panel beside the opening would put the square on a side, with no corner between them,
// and none would put it anywhere else in the carton.
spec fn must_land(
  pattern: Pattern,
  poses: Poses,
  bounds: Bounds,
  body: Body,
  opening: Opening,
  square: Spot,
) -> Bool {
  any guide: Pose, point: Point {
    is_guide(pattern, poses, opening, guide)
      and guide.puts(square, point)
      and body.has_on_surface(point)
      and not is_round_corner(pattern, poses, opening, guide, square)
      and every rival: Pose, there: Point {
        if is_guide(pattern, poses, opening, rival)
            and rival.puts(square, there)
            and bounds.has(there) {
          there == point
        }
      }
  }
}

spec fn has_landed(
  pattern: Pattern,
  poses: Poses,
  bounds: Bounds,
  body: Body,
  opening: Opening,
  landings: Landings,
) -> Bool {
  every square in opening.squares {
    if must_land(pattern, poses, bounds, body, opening, square) { landings.has(square) }
  }
}

// An opening has no card to carry it, so it goes along with the panels around it. That lets a
// window wrap round a corner, while no square is used twice.
pub fn land_openings(pattern: Pattern, poses: Poses, bounds: Bounds, body: Body) -> Landings {
  proved require every point: Point {
    if body.box.has(point) { bounds.has(point) }
  }

  claim are_marked(pattern, poses, result)
  claim every _, point in result { body.has_on_surface(point) }
  claim every opening in pattern.openings {
    has_landed(pattern, poses, bounds, body, opening, result)
  }

  var landings = Map<Spot, Point>()
  for done, opening in pattern.openings {
    guides = guides_of(pattern, poses, opening)
    for tried, square in opening.squares {
      invariant every earlier in opening.squares[..tried] {
        landings.has(earlier) or not must_land(pattern, poses, bounds, body, opening, earlier)
      }

      invariant every earlier in pattern.openings[..done] {
        has_landed(pattern, poses, bounds, body, earlier, landings)
      }

      landings[square] = landing(guides, bounds, body, square) else continue
    }
  }

  landings
}

// One way for an opening to lie, and the corners where it stops lying that way.
data Guide { pose: Pose, rank: Rank, corners: List<Corner>, follows_header: Bool }

// How much say a guide has. A fold says where the opening goes, so any fold outranks any cut, and
// then the longer line wins.
data Rank { is_fold: Bool, length: Int }

Rank is Ordered

// A fold touches this edge of an opening, and the heading leads across that fold's line.
data Corner { edge: Spot, heading: Heading }

// A square goes with the first guide that keeps it in the carton, and lands if that's on a side.
// If one that ranks as high disagrees, the drawing doesn't say which place is meant to be open.
fn landing(guides: [Guide], bounds: Bounds, body: Body, square: Spot) -> Point? {
  proved require every point: Point {
    if body.box.has(point) { bounds.has(point) }
  }

  claim if result is some(point) {
    body.has_on_surface(point) and any guide in guides { guide.pose.puts(square, point) }
  }

  claim every guide in guides {
    every point: Point {
      if guide.pose.puts(square, point)
          and body.has_on_surface(point)
          and (every corner in guide.corners { not is_beyond(square, corner.edge, corner.heading) })
          and every rival in guides {
            every there: Point {
              if rival.pose.puts(square, there) and bounds.has(there) { there == point }
            }
          } {
        result == point
      }
    }
  }

  guide = try guides.first_where(guide => guide.reaches(bounds, body, square))
  point = guide.pose.place(square)
  is_disputed = guides.any(
    rival => rival.rank == guide.rank
      and rival.reaches(bounds, body, square)
      and rival.pose.place(square) != point
  )
  if body.has_on_surface(point) and not is_disputed { point } else { none }
}

// Above the body, only a header is part of the carton. The air over a step doesn't turn a square
// away, or it could go on to excuse some other place.
fn Guide.reaches(self, bounds: Bounds, body: Body, square: Spot) -> Bool {
  room = if @follows_header { bounds } else { body.box }
  not @corners.any(corner => is_beyond(square, corner.edge, corner.heading))
    and room.has(@pose.place(square))
}

fn is_beyond(square: Spot, edge: Spot, heading: Heading) -> Bool {
  match heading {
    :up => square.y < edge.y
    :right => square.x > edge.x
    :down => square.y > edge.y
    :left => square.x < edge.x
  }
}

// One for each way that the panels around the opening would lay it, with the highest rank first.
fn guides_of(pattern: Pattern, poses: Poses, opening: Opening) -> List<Guide> {
  claim every pose: Pose {
    (any guide in result { guide.pose == pose }) == is_guide(pattern, poses, opening, pose)
  }

  claim every guide in result {
    every corner in guide.corners {
      any border in opening.borders {
        follows(pattern, poses, border, guide.pose)
          and border.edge == corner.edge
          and ends_at_fold(pattern.drawing, border, corner.heading)
      }
    }
  }

  guides = borders_by_pose(pattern, poses, opening).map((pose, borders) => Guide {
    pose,
    rank: rank_of(borders),
    corners: corners_along(pattern.drawing, borders),
    follows_header: borders.any(border => is_beside_header(pattern, poses, border)),
  })

  guides.sorted_by(guide => guide.rank).reversed()
}

fn borders_by_pose(pattern: Pattern, poses: Poses, opening: Opening) -> Map<Pose, List<Border>> {
  claim every pose: Pose { result.has(pose) == is_guide(pattern, poses, opening, pose) }
  claim every pose, borders in result {
    every border in borders {
      opening.borders.has(border) and follows(pattern, poses, border, pose)
    }
  }

  var groups = Map<Pose, List<Border>>()
  for done, border in opening.borders {
    invariant every pose: Pose {
      groups.has(pose)
        == any earlier in opening.borders[..done] { follows(pattern, poses, earlier, pose) }
    }

    pose = pose_across(pattern, poses, border) else continue
    groups.get_or_insert(pose, []).push(border)
  }

  groups
}

fn rank_of(borders: [Border]) -> Rank {
  folds = borders.count(border => border.line is :fold(_))
  Rank { is_fold: folds > 0, length: if folds > 0 { folds } else { borders.size } }
}

fn is_beside_header(pattern: Pattern, poses: Poses, border: Border) -> Bool {
  border.neighbor is some(id) and poses.get(id) is some(pose) and pattern.panels[id].is_header(pose)
}

// Where folds touch these borders of an opening, unless their card goes on beside it even so.
fn corners_along(drawing: Drawing, borders: [Border]) -> List<Corner> {
  claim every corner in result {
    any border in borders {
      border.edge == corner.edge and ends_at_fold(drawing, border, corner.heading)
    }
  }

  var corners = List<Corner>()
  for border in borders {
    for heading in Heading.all {
      if ends_at_fold(drawing, border, heading)
          and not borders.any(
            other => is_beyond(other.edge.step(other.heading), border.edge, heading)
          ) {
        corners.push(Corner { edge: border.edge, heading })
      }
    }
  }

  corners
}

// Whether the border is a cut that meets a fold, where its card stops going this way.
fn ends_at_fold(drawing: Drawing, border: Border, heading: Heading) -> Bool {
  if border.line != :cut { return false }

  if ways_along(border).has(heading) {
    meets_fold_at_right_angle(drawing, border, heading)
  } else {
    heading == reversed(border.heading) and runs_on_as_fold(drawing, border)
  }
}

fn ways_along(border: Border) -> [Heading; 2] {
  if border.edge.is_level_edge() { [:left, :right] } else { [:up, :down] }
}

// Whether the square of card beside the border has a fold at this end of it.
fn meets_fold_at_right_angle(drawing: Drawing, border: Border, way: Heading) -> Bool {
  card = border.edge.step(border.heading)
  drawing.lines.get(card.step(way)) is some(:fold(_))
}

// Whether the card goes on past an end of the border, and has a fold there that's in line with it.
fn runs_on_as_fold(drawing: Drawing, border: Border) -> Bool {
  card = border.edge.step(border.heading)
  ways_along(border).any(
    way => not drawing.lines.has(card.step(way))
      and drawing.lines.get(border.edge.next(way)) is some(:fold(_))
  )
}

// Across a cut an opening carries straight on from its neighbor, and across a fold it turns.
fn pose_across(pattern: Pattern, poses: Poses, border: Border) -> Pose? {
  claim every guide: Pose { (result == guide) == follows(pattern, poses, border, guide) }

  neighbor = try border.neighbor
  if pattern.panels[neighbor].is_tab { return none }

  pose = try poses.get(neighbor)
  match border.line {
    :cut => pose
    :fold(bend) => pose.folded(border.edge, reversed(border.heading), bend)
  }
}
