// Redraws the flat pattern, with its panels numbered and its matching edges lettered.
part proofs/lettering

import ./carton { Carton }
import ./flat { Rectangle, Spot }
import ./pattern { PanelId, Pattern }
import ./picture { Picture, is_capital }
import ./seams { Lip, Seam, is_lip, letter, meets_all_along, never_overlap, spelling }
import ./space { Point }

// A cut between two panels is two edges, which may go to different seams.
spec fn is_shared_cut(pattern: Pattern, edge: Spot) -> Bool {
  any id, panel in pattern.panels {
    any border in panel.borders {
      border.edge == edge and border.line == :cut and border.neighbor is some(other) and other != id
    }
  }
}

// Where a lip's name goes: on its line, or on its own side of a line that it shares.
type Slot = on | before | after

spec fn slot_of(pattern: Pattern, lip: Lip) -> Slot {
  if not is_shared_cut(pattern, lip.edge) {
    :on
  } else if lip.heading is :right | :down {
    :before
  } else {
    :after
  }
}

// Whether the cell is part of a name that's written at the lip, and that part is `c`.
spec fn spells(
  picture: Picture,
  row: Int,
  column: Int,
  c: Char,
  edge: Spot,
  slot: Slot,
  name: [u8],
) -> Bool {
  start = match slot {
    :on => -(name.size / 2)
    :before => -name.size
    :after => 1
  }

  any at, byte in name {
    picture.is_at(row, column, edge, start + at) and c == Char(byte)
  }
}

// Whether each seam's name is written in full at each of its lips, and there's no other capital.
spec fn is_lettered(picture: Picture, pattern: Pattern, seams: [Seam]) -> Bool {
  every row: Int, column: Int, c: Char {
    (is_capital(c) and picture.shows(row, column, c)) == any index, seam in seams {
      any lip in seam.lips {
        spells(picture, row, column, c, lip.edge, slot_of(pattern, lip), spelling(index))
      }
    }
  }
}

// Whether two names at these lips would have a place each.
spec fn are_clear(pattern: Pattern, one: Lip, other: Lip) -> Bool {
  if one.edge == other.edge {
    slot_of(pattern, one) != slot_of(pattern, other)
  } else {
    one.edge.y != other.edge.y or (one.edge.x - other.edge.x).abs() >= 2
  }
}

pub spec fn have_room(pattern: Pattern, seams: [Seam]) -> Bool {
  every index, seam in seams {
    every other_index, other_seam in seams {
      every one in seam.lips {
        every other in other_seam.lips {
          are_clear(pattern, one, other) or (index == other_index and one.edge == other.edge)
        }
      }
    }
  }
}

pub fn draw_pattern(pattern: Pattern, seams: [Seam]) -> List<Text> {
  proved require have_room(pattern, seams)

  lettered_picture(pattern, seams).lines()
}

fn lettered_picture(pattern: Pattern, seams: [Seam]) -> Picture {
  proved require have_room(pattern, seams)
  claim is_lettered(result, pattern, seams)

  // A square has room for a seam's name at each end, so squares widen when names go past Z.
  name_width = letter(max(seams.size - 1, 0)).size
  prove every index in 0..seams.size { spelling(index).size <= name_width }

  lines = pattern.drawing.lines
  var picture = Picture(Rectangle.around(lines.keys()), name_width + 1, lines, has_letters: true)
  shared_cuts = cuts_between_panels(pattern)
  write_dividers(edit picture, shared_cuts, seams)
  write_names(edit picture, pattern, shared_cuts, seams)
  for id, panel in pattern.panels {
    picture.caption(panel.squares, "{id + 1}", panel.name, panel.arrows)
  }

  for opening in pattern.openings { picture.caption_opening(opening.squares) }

  picture
}

// An upright cut divides the names on its two sides by itself, and a level one needs a slash.
fn write_dividers(edit picture: Picture, shared_cuts: Set<Spot>, seams: [Seam]) {
  proved require picture.has_no_capitals()
  claim picture.has_grid_of(old picture) and picture.has_no_capitals()

  for seam in seams {
    for lip in seam.lips {
      if shared_cuts.has(lip.edge) and lip.edge.is_level_edge() { picture.put(lip.edge, 0, '/') }
    }
  }
}

fn write_names(edit picture: Picture, pattern: Pattern, shared_cuts: Set<Spot>, seams: [Seam]) {
  proved require picture.has_no_capitals() and have_room(pattern, seams)
  proved require every edge: Spot { shared_cuts.has(edge) == is_shared_cut(pattern, edge) }
  proved require every index in 0..seams.size { spelling(index).size < picture.half_width }
  claim picture.has_grid_of(old picture) and is_lettered(picture, pattern, seams)

  for index, seam in seams {
    name = letter(index)
    for done, lip in seam.lips {
      invariant picture.has_grid_of(old picture)
      invariant every row: Int, column: Int, c: Char {
        (is_capital(c) and picture.shows(row, column, c))
          == ((any earlier in 0..index {
            any written in seams[earlier].lips {
              spells(
                old picture,
                row,
                column,
                c,
                written.edge,
                slot_of(pattern, written),
                spelling(earlier),
              )
            }
          })
            or any written in seam.lips[..done] {
              spells(
                old picture,
                row,
                column,
                c,
                written.edge,
                slot_of(pattern, written),
                spelling(index),
              )
            })
      }

      slot: Slot = if not shared_cuts.has(lip.edge) {
        :on
      } else if lip.heading is :right | :down {
        :before
      } else {
        :after
      }

      prove every earlier in 0..seams.size {
        every written in seams[earlier].lips {
          every row: Int, column: Int, c: Char, d: Char {
            if spells(
              old picture,
              row,
              column,
              c,
              written.edge,
              slot_of(pattern, written),
              spelling(earlier),
            ) and spells(old picture, row, column, d, lip.edge, slot, spelling(index)) {
              c == d
            }
          }
        }
      } by {
        if are_clear(pattern, written, lip) {
          names_miss(
            old picture,
            pattern,
            written,
            spelling(earlier),
            lip,
            spelling(index),
            row,
            column,
            c,
            d,
          )
        }
      }

      write_name(edit picture, lip.edge, slot, name.bytes)
    }
  }
}

fn write_name(edit picture: Picture, edge: Spot, slot: Slot, name: [u8]) {
  claim picture.has_grid_of(old picture)
  claim every row: Int, column: Int, c: Char {
    picture.shows(row, column, c)
      == if any d: Char { spells(old picture, row, column, d, edge, slot, name) } {
        spells(old picture, row, column, c, edge, slot, name)
      } else {
        (old picture).shows(row, column, c)
      }
  }

  start = match slot {
    :on => -(name.size / 2)
    :before => -name.size
    :after => 1
  }

  for at, byte in name {
    invariant every row: Int, column: Int, c: Char {
      picture.shows(row, column, c)
        == if any earlier in 0..at { (old picture).is_at(row, column, edge, start + earlier) } {
          any earlier in 0..at {
            (old picture).is_at(row, column, edge, start + earlier) and c == Char(name[earlier])
          }
        } else {
          (old picture).shows(row, column, c)
        }
    }

    picture.put(edge, start + at, Char(byte))
  }
}

fn cuts_between_panels(pattern: Pattern) -> Set<Spot> {
  claim every edge: Spot { result.has(edge) == is_shared_cut(pattern, edge) }

  var edges = Set<Spot>()
  for id, panel in pattern.panels {
    for border in panel.borders {
      if border.line is :cut and border.neighbor is some(other) and other != id {
        edges.add(border.edge)
      }
    }
  }

  edges
}
