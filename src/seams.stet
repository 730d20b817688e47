// Works out which edges meet in the folded carton.
part proofs/seams

import ./carton { Carton }
import ./contacts { outermost }
import ./flat { Heading, Spot, reversed }
import ./pattern { Border, PanelId }
import ./space { Point, Pose, Side }

// One square's length of a panel's edge, and where it ends up.
pub data Lip {
  panel: PanelId,
  edge: Spot,
  heading: Heading,     // The way out of the panel.
  joined_to: PanelId?,  // The panel beyond a fold, which shares the lip. At a slit it's this one.
  point: Point,
  along: Side,  // Which way the edge runs in space.
}

// A straight run along which the same edges meet.
pub data Seam {
  lips: List<Lip>,  // One for each edge, at the middle of the run.
  start: Point,     // The middle of its first square's length.
  along: Side,
  length: Int,
}

// Whether the point is the middle of one of the seam's lengths.
pub spec fn Seam.passes(self, point: Point) -> Bool {
  distance = point.reach(@along) - @start.reach(@along)
  @start.is_in_line(@along, point) and 0 <= distance < 2 * @length and distance % 2 == 0
}

// Whether the lip is on a line that was drawn around its panel, and is where folding puts that.
// A fold or a slit has its lip on the left or upper side. A cut has one wherever its panel shows.
pub spec fn is_lip(carton: Carton, shown: Map<Point, PanelId>, lip: Lip) -> Bool {
  opaque

  carton.pattern.panels.get(lip.panel) is some(panel)
    and carton.poses.get(lip.panel) is some(pose)
    and any border in panel.borders { lip.is_on(border, pose, shown) }
}

spec fn Lip.is_on(self, border: Border, pose: Pose, shown: Map<Point, PanelId>) -> Bool {
  along = if @heading is :up | :down { pose.across } else { pose.down }
  is_joined = border.neighbor is some(neighbor) and (border.line is :fold(_) or neighbor == @panel)
  is_showing = any square: Spot, point: Point {
    square.steps_to(@heading, @edge) and pose.puts(square, point) and shown.get(point) == @panel
  }

  @edge == border.edge
    and @heading == border.heading
    and pose.puts(@edge, @point)
    and @along == along
    and if is_joined {
      @joined_to == border.neighbor and @heading is :right | :down
    } else {
      @joined_to is none and is_showing
    }
}

// Whether two lips are on the same side of the same panel, and joined to the same thing.
pub spec fn Lip.is_like(self, other: Lip) -> Bool {
  @panel == other.panel and @heading == other.heading and @joined_to == other.joined_to
}

// Whether the seam's lips are at one place on it, and their edges meet all the way along it.
pub spec fn meets_all_along(carton: Carton, shown: Map<Point, PanelId>, seam: Seam) -> Bool {
  seam.lips.size > 1 and seam.passes(seam.lips[0].point) and every lip in seam.lips {
    is_lip(carton, shown, lip) and lip.point == seam.lips[0].point and every point: Point {
      if seam.passes(point) {
        any there: Lip {
          is_lip(carton, shown, there) and there.point == point and there.is_like(lip)
        }
      }
    }
  }
}

// Whether there's a seam wherever two lips meet, which runs through there and has both their edges.
pub spec fn has_every_meeting(carton: Carton, shown: Map<Point, PanelId>, seams: [Seam]) -> Bool {
  every one: Lip, other: Lip {
    if is_lip(carton, shown, one)
        and is_lip(carton, shown, other)
        and one != other
        and one.point == other.point {
      any seam in seams {
        seam.passes(one.point)
          and (any lip in seam.lips { lip.is_like(one) })
          and any lip in seam.lips { lip.is_like(other) }
      }
    }
  }
}

pub spec fn never_overlap(seams: [Seam]) -> Bool {
  every point: Point { seams.count(seam => seam.passes(point)) <= 1 }
}

// The seams, in reading order.
pub fn find_seams(carton: Carton) -> List<Seam> {
  claim every seam in result { meets_all_along(carton, outermost(carton), seam) }
  claim has_every_meeting(carton, outermost(carton), result)
  claim never_overlap(result)

  shown = outermost(carton)
  meetings = meetings_of(carton, shown)
  seams = runs(meetings).sorted_by(seam => seam.lips.map(lip => (lip.edge.y, lip.edge.x)).sorted())
  prove every seam in seams { meets_all_along(carton, shown, seam) } by {
    run_meets(carton, shown, meetings, seam)
  }

  proof runs_have_every_meeting(carton, shown, meetings, seams)
  seams
}

// The lips at each point that has any.
type Meetings = Map<Point, List<Lip>>

spec fn are_meetings(carton: Carton, shown: Map<Point, PanelId>, meetings: Meetings) -> Bool {
  (every point, lips in meetings {
    every lip in lips { is_lip(carton, shown, lip) and lip.point == point }
  })
    and every lip: Lip {
      if is_lip(carton, shown, lip) { meetings.get(lip.point) is some(lips) and lips.has(lip) }
    }
}

fn meetings_of(carton: Carton, shown: Map<Point, PanelId>) -> Meetings {
  claim are_meetings(carton, shown, result)

  lips = all_lips(carton, shown)
  meetings = lips.group_by(lip => lip.point)

  // Grouping neither loses a lip nor adds one.
  prove every point, group in meetings {
    every lip in group { lips.has(lip) and lip.point == point }
  }

  prove every lip in lips { meetings.get(lip.point) is some(group) and group.has(lip) }
  meetings
}

spec fn are_alike(lips: [Lip], others: [Lip]) -> Bool {
  lips.size == others.size and every at in 0..lips.size {
    lips[at].is_like(others[at]) and lips[at].along == others[at].along
  }
}

spec fn carries_on(meetings: Meetings, point: Point, lips: [Lip]) -> Bool {
  meetings.get(point) is some(there) and are_alike(there, lips)
}

// Whether the seam goes just as far, each way, as its edges go on meeting.
spec fn is_run(meetings: Meetings, seam: Seam) -> Bool {
  seam.lips.size > 1
    and seam.along == seam.lips[0].along
    and (any middle: Point { seam.passes(middle) and meetings.get(middle) == seam.lips })
    and (every point: Point {
      if seam.passes(point) { carries_on(meetings, point, seam.lips) }
    })
    and every point: Point {
      distance = point.reach(seam.along) - seam.start.reach(seam.along)
      if seam.start.is_in_line(seam.along, point)
          and (distance == -2 or distance == 2 * seam.length) {
        not carries_on(meetings, point, seam.lips)
      }
    }
}

spec fn is_on_run(meetings: Meetings, seams: [Seam], point: Point) -> Bool {
  any seam in seams { is_run(meetings, seam) and seam.passes(point) }
}

spec fn is_just_after(point: Point, before: Point, along: Side) -> Bool {
  before.is_in_line(along, point) and point.reach(along) == before.reach(along) + 2
}

// Whether a run starts at this meeting, or else the same edges meet just before it.
spec fn is_accounted_for(meetings: Meetings, seams: [Seam], point: Point, lips: [Lip]) -> Bool {
  lips.size < 2 or is_on_run(meetings, seams, point) or any before: Point {
    is_just_after(point, before, lips[0].along) and carries_on(meetings, before, lips)
  }
}

fn runs(meetings: Meetings) -> List<Seam> {
  claim every seam in result { is_run(meetings, seam) }
  claim never_overlap(result)
  claim every point, lips in meetings {
    if lips.size > 1 { is_on_run(meetings, result, point) }
  }

  var seams = List<Seam>()
  for start, lips in meetings {
    invariant every seam in seams { is_run(meetings, seam) and not _rest.has(seam.start) }
    invariant every point, there in meetings {
      _rest.has(point) or is_accounted_for(meetings, seams, point, there)
    }

    if lips.size < 2 { continue }
    if same_edges(meetings, start.moved(lips[0].along, -2), lips) is not none { continue }

    run = run_from(meetings, start, lips)
    prove every point: Point {
      every seam in seams { not (seam.passes(point) and run.passes(point)) }
    } by {
      one_run_passes(meetings, seam, run, point)
    }

    seams.push(run)
  }

  prove every point, lips in meetings {
    if lips.size > 1 { is_on_run(meetings, seams, point) }
  } by {
    reached_from_start(meetings, seams, point, lips)
  }

  seams
}

fn run_from(meetings: Meetings, start: Point, lips: [Lip]) -> Seam {
  proved require meetings.get(start) is some(there) and there == lips and lips.size > 1
  proved require every before: Point {
    if is_just_after(start, before, lips[0].along) { not carries_on(meetings, before, lips) }
  }

  claim is_run(meetings, result) and result.passes(start) and result.start == start

  along = lips[0].along
  var length = 1
  while same_edges(meetings, start.moved(along, 2 * length), lips) is not none {
    invariant length >= 1 and every point: Point {
      distance = point.reach(along) - start.reach(along)
      if start.is_in_line(along, point) and 0 <= distance < 2 * length and distance % 2 == 0 {
        carries_on(meetings, point, lips)
      }
    }

    length += 1
  }

  middle = same_edges(meetings, start.moved(along, 2 * ((length - 1) / 2)), lips)
  Seam { lips: middle else panic("a run has no gaps"), start, along, length }
}

// The lips at a point, if they carry on the same edges as these.
fn same_edges(meetings: Meetings, point: Point, lips: [Lip]) -> List<Lip>? {
  claim if carries_on(meetings, point, lips) {
    result == meetings.get(point)
  } else {
    result is none
  }

  there = try meetings.get(point)
  if there.size == lips.size and there.map(edge_of) == lips.map(edge_of) { there } else { none }
}

fn edge_of(lip: Lip) -> (PanelId, Heading, PanelId?, Side) {
  (lip.panel, lip.heading, lip.joined_to, lip.along)
}

fn all_lips(carton: Carton, shown: Map<Point, PanelId>) -> List<Lip> {
  claim every lip: Lip { result.has(lip) == is_lip(carton, shown, lip) }

  carton.pattern.ids().flat_map(id => lips_of(carton, shown, id))
}

fn lips_of(carton: Carton, shown: Map<Point, PanelId>, id: PanelId) -> List<Lip> {
  claim every lip: Lip {
    result.has(lip) == (lip.panel == id and is_lip(carton, shown, lip))
  }

  pose = carton.poses.get(id) else return []
  borders = carton.pattern.panels[id].borders
  var lips = List<Lip>()
  for done, border in borders {
    invariant every lip: Lip {
      lips.has(lip)
        == (lip.panel == id and any earlier in borders[..done] { lip.is_on(earlier, pose, shown) })
    }

    lips.push(lip_on(id, border, pose, shown) else continue)
  }

  lips
}

fn lip_on(id: PanelId, border: Border, pose: Pose, shown: Map<Point, PanelId>) -> Lip? {
  claim every lip: Lip {
    (result == lip) == (lip.panel == id and lip.is_on(border, pose, shown))
  }

  Border { edge, heading, .. } = border
  square = edge.step(reversed(heading))
  if not has_lip(id, border, shown.get(pose.place(square)) == id) { return none }

  along = pose.toward(if heading is :up | :down { :right } else { :down })
  Lip { panel: id, edge, heading, joined_to: joined_to(id, border), point: pose.place(edge), along }
}

fn joined_to(id: PanelId, border: Border) -> PanelId? {
  if border.line is :fold(_) or border.neighbor == id { border.neighbor } else { none }
}

// A fold or a slit is one edge, though it has card on both sides. A cut edge that's hidden behind
// another panel, as a tab's or a flap's is, would only chop that panel's seams into pieces.
fn has_lip(id: PanelId, border: Border, is_showing: Bool) -> Bool {
  if joined_to(id, border) is none { is_showing } else { border.heading is :right | :down }
}

// The name of the seam at an index: A to Z, then AA, AB and so on.
pub fn letter(index: Size) -> Text {
  claim result.bytes == spelling(index)

  var name = if index < 26 { "" } else { letter(index / 26 - 1) }
  name.push(u8(index % 26) + 'A')
  name
}

pub spec fn spelling(index: Int) -> [u8] {
  claim every c in result { 'A' <= c <= 'Z' }
  claim (result.size > 0) == (index >= 0)
  decreases index + 1

  if index < 0 { [] } else { spelling(index / 26 - 1) + [u8(index % 26 + 'A')] }
}

// No two seams have the same name.
pub proof fn names_differ(one: Int, other: Int) {
  require one >= 0, other >= 0, one != other
  claim spelling(one) != spelling(other)

  if one % 26 == other % 26 and one >= 26 and other >= 26 {
    names_differ(one / 26 - 1, other / 26 - 1)
  }
}
