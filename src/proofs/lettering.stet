// Why no seam's name is written over another's.
part of lettering

proof fn names_miss(
  picture: Picture,
  pattern: Pattern,
  one: Lip,
  name: [u8],
  other: Lip,
  other_name: [u8],
  row: Int,
  column: Int,
  c: Char,
  d: Char,
) {
  require are_clear(pattern, one, other),
    name.size < picture.half_width,
    other_name.size < picture.half_width
  claim not (spells(picture, row, column, c, one.edge, slot_of(pattern, one), name)
    and spells(picture, row, column, d, other.edge, slot_of(pattern, other), other_name))
}

pub proof fn seams_have_room(carton: Carton, shown: Map<Point, PanelId>, seams: [Seam]) {
  require never_overlap(seams), every seam in seams { meets_all_along(carton, shown, seam) }
  claim have_room(carton.pattern, seams)

  prove every index, seam in seams {
    every other_index, other_seam in seams {
      every one in seam.lips {
        every other in other_seam.lips {
          if not are_clear(carton.pattern, one, other) {
            index == other_index and one.edge == other.edge
          }
        }
      }
    }
  } by {
    one_lip_to_a_slot(carton, shown, one, other)
    one_seam_passes(seams, index, other_index, one.point)
  }
}

proof fn one_seam_passes(seams: [Seam], one: Int, other: Int, point: Point) {
  require never_overlap(seams), 0 <= one < seams.size, 0 <= other < seams.size
  require seams[one].passes(point), seams[other].passes(point)
  claim one == other
}

// Lips on one line are on one panel's square, unless the line is a cut between two panels.
proof fn one_lip_to_a_slot(carton: Carton, shown: Map<Point, PanelId>, one: Lip, other: Lip) {
  require is_lip(carton, shown, one), is_lip(carton, shown, other)
  require not are_clear(carton.pattern, one, other)
  claim one.edge == other.edge and one.point == other.point

  panels = carton.pattern.panels
  prove every square in panels[one.panel].squares {
    every other_square in panels[other.panel].squares {
      if square.steps_to(one.heading, one.edge)
          and other_square.steps_to(other.heading, other.edge) {
        one.edge == other.edge and one.panel == other.panel
      }
    }
  } by {
    prove square.is_square() and other_square.is_square()
    prove one.edge == other.edge
    if square == other_square {
      prove panels.map(panel => panel.squares)[one.panel].has(square)
      prove panels.map(panel => panel.squares)[other.panel].has(square)
    } else {
      prove one.edge.steps_to(one.heading, other_square)
        and other.edge.steps_to(other.heading, square)
      prove (one.heading is :right | :down) != (other.heading is :right | :down)
      prove not is_shared_cut(carton.pattern, one.edge)
    }
  }
}
