// Finds panels that want the same place: flat against each other, or through each other.
import ./carton { Carton }
import ./flat { Heading }
import ./pattern { Panel, PanelId }
import ./space { Point, Side, is_right_angle }

// Whether the panel has a square at this point.
pub spec fn lies_on(carton: Carton, id: PanelId, point: Point) -> Bool {
  carton.pattern.panels.get(id) is some(panel)
    and carton.poses.get(id) is some(pose)
    and any square in panel.squares { pose.puts(square, point) }
}

spec fn is_in_stack(stacks: Map<Point, List<PanelId>>, point: Point, id: PanelId) -> Bool {
  stacks.get(point) is some(stack) and stack.has(id)
}

// The panels that lie on each square in space, in order.
fn layers(carton: Carton) -> Map<Point, List<PanelId>> {
  claim every point: Point, id: PanelId {
    is_in_stack(result, point, id) == lies_on(carton, id, point)
  }

  var found = Map<Point, List<PanelId>>()
  for id, panel in carton.pattern.panels {
    invariant every point: Point, other: PanelId {
      is_in_stack(found, point, other) == (other < id and lies_on(carton, other, point))
    }

    pose = carton.poses.get(id) else continue
    for done, square in panel.squares {
      invariant every point: Point, other: PanelId {
        is_in_stack(found, point, other)
          == ((other < id and lies_on(carton, other, point))
            or (other == id and any earlier in panel.squares[..done] { pose.puts(earlier, point) }))
      }

      found.get_or_insert(pose.place(square), []).push(id)
    }
  }

  found
}

// The panel that shows on each square in space. The pattern doesn't say which of a stack is
// outermost, but it's unlikely to be a glue tab, and likely to be one that's printed, or else
// large.
pub fn outermost(carton: Carton) -> Map<Point, PanelId> {
  claim every point, id in result { lies_on(carton, id, point) }
  claim every point: Point, id: PanelId {
    if lies_on(carton, id, point) { result.has(point) }
  }

  var shown = Map<Point, PanelId>()
  for point, stack in layers(carton) {
    id = stack.max_by(id => prominence(carton.pattern.panels[id]))
    shown[point] = id else panic("a stack isn't empty")
  }

  shown
}

pub fn prominence(panel: Panel) -> (Bool, Bool, Int) {
  (not panel.is_tab, not panel.arrows.is_empty(), panel.squares.size)
}

// A stack of two or more panels, and how many squares have just that stack.
pub data Overlap { panels: List<PanelId>, squares: Int }

pub fn overlaps(carton: Carton) -> List<Overlap> {
  var sizes = Map<List<PanelId>, Int>()
  for _, stack in layers(carton) {
    if stack.size > 1 { sizes.increment(stack) }
  }

  sizes.map((panels, squares) => Overlap { panels, squares }).sorted_by(overlap => overlap.panels)
}

// Pairs of panels that would have to pass through each other. That takes unbroken card in both, so
// a tongue may go through a slit.
pub fn crossings(carton: Carton) -> List<(PanelId, PanelId)> {
  unbroken = inner_edges(carton)
  var pairs = Set<(PanelId, PanelId)>()
  for (point, facing), ids in unbroken {
    for other_facing in Side.all {
      if not is_right_angle(facing, other_facing) { continue }

      for other in unbroken.get((point, other_facing)) else continue {
        for id in ids {
          if id < other { pairs.add((id, other)) }
        }
      }
    }
  }

  pairs.keys().sorted()
}

// The panels that run across each edge in space with no line there, by the way that they face.
fn inner_edges(carton: Carton) -> Map<(Point, Side), List<PanelId>> {
  var found = Map<(Point, Side), List<PanelId>>()
  for id, pose in carton.poses {
    for square in carton.pattern.panels[id].squares {
      for heading in [Heading.right, :down] {
        edge = square.step(heading)
        if carton.pattern.drawing.lines.has(edge) { continue }
        found.get_or_insert((pose.place(edge), pose.facing()), []).push(id)
      }
    }
  }

  found
}
