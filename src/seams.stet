// Works out which edges meet in the folded carton.
import ./carton { Carton }
import ./contacts { outermost }
import ./flat { Heading, Spot, reversed }
import ./pattern { Border, PanelId }
import ./space { Point, Side }

// One square's length of a panel's edge, and where it ends up.
pub data Lip {
  panel: PanelId,
  edge: Spot,
  heading: Heading,     // The way out of the panel.
  joined_to: PanelId?,  // The panel beyond a fold, which shares the lip. At a slit it's this one.
  point: Point,
  along: Side,  // Which way the edge runs in space.
}

// A straight run along which the same edges meet.
pub data Seam {
  lips: List<Lip>,  // One for each edge, at the middle of the run.
  length: Int,
}

spec fn is_placed(carton: Carton, lip: Lip) -> Bool {
  carton.poses.get(lip.panel) is some(pose) and pose.puts(lip.edge, lip.point)
}

// Whether there are several lips, and folding brings them all to one place.
spec fn all_meet(carton: Carton, lips: [Lip]) -> Bool {
  lips.size > 1 and every lip in lips { is_placed(carton, lip) and lip.point == lips[0].point }
}

// The seams, in reading order.
pub fn find_seams(carton: Carton) -> List<Seam> {
  claim every seam in result { all_meet(carton, seam.lips) }

  meetings = all_lips(carton).group_by(lip => lip.point)
  var seams = List<Seam>()
  for start, lips in meetings {
    invariant every seam in seams { all_meet(carton, seam.lips) }

    if lips.size < 2 { continue }
    along = lips[0].along
    if same_edges(meetings, start.moved(along, -2), lips) is not none { continue }

    var length = 1
    while same_edges(meetings, start.moved(along, 2 * length), lips) is not none { length += 1 }
    middle = same_edges(meetings, start.moved(along, 2 * ((length - 1) / 2)), lips)
    seams.push(Seam { lips: middle else panic("a run has no gaps"), length })
  }

  seams.sorted_by(seam => seam.lips.map(lip => (lip.edge.y, lip.edge.x)).sorted())
}

// The lips at a point, if they carry on the same edges as these.
fn same_edges(meetings: Map<Point, List<Lip>>, point: Point, lips: [Lip]) -> List<Lip>? {
  there = try meetings.get(point)
  if there.size == lips.size and there.map(edge_of) == lips.map(edge_of) { there } else { none }
}

fn edge_of(lip: Lip) -> (PanelId, Heading, PanelId?) { (lip.panel, lip.heading, lip.joined_to) }

fn all_lips(carton: Carton) -> List<Lip> {
  claim every lip in result { is_placed(carton, lip) }

  shown = outermost(carton)
  var lips = List<Lip>()
  for id, panel in carton.pattern.panels {
    pose = carton.poses.get(id) else continue
    for border in panel.borders {
      Border { edge, heading, .. } = border
      square = edge.step(reversed(heading))
      if not has_lip(id, border, shown.get(pose.place(square)) == id) { continue }

      along = pose.toward(if edge.is_level_edge() { :right } else { :down })
      lips.push(Lip {
        panel: id,
        edge,
        heading,
        joined_to: joined_to(id, border),
        point: pose.place(edge),
        along,
      })
    }
  }

  lips
}

fn joined_to(id: PanelId, border: Border) -> PanelId? {
  if border.line is :fold or border.neighbor == id { border.neighbor } else { none }
}

// A fold or a slit is one edge, though it has card on both sides. A cut edge that's hidden behind
// another panel, as a tab's or a flap's is, would only chop that panel's seams into pieces.
fn has_lip(id: PanelId, border: Border, is_showing: Bool) -> Bool {
  if joined_to(id, border) is none { is_showing } else { border.heading is :right | :down }
}

// The name of the seam at an index: A to Z, then AA, AB and so on.
pub fn letter(index: Size) -> Text {
  last = "{Char(u8(index % 26) + 'A')}"
  if index < 26 { last } else { letter(index / 26 - 1) + last }
}
