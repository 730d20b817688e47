import ./flat { Heading }
import ./helpers { folded }
import ./seams { Lip, find_seams }
import ./space { Point }

fn lettered(text: Str) -> Text {
  carton = folded(text)
  draw_pattern(carton.pattern, find_seams(carton)).join("\n")
}

test "edges that meet carry the same letter" {
  expect lettered("""
        +---+
        |   |
    +---+...+---+
    |   : ^ :   |
    +---+...+---+
        |   |
        +---+
    """)
    == """
          +---+
          A 1 B
      +-A-+...+-B-+
      | 2 :3 ^: 4 |
      +-C-+...+-D-+
          C 5 D
          +---+
      """
}

test "a panel's name can't pass for a seam's letter" {
  expect lettered("""
        +---+
        | B |
    +---+...+---+
    | A :   : C |
    +---+...+---+
        | D |
        +---+
    """)
    == """
          +---+
          A1 bB
      +-A-+...+-B-+
      |2 a: 3 :4 c|
      +-C-+...+-D-+
          C5 dD
          +---+
      """
}

test "nor can a name in another alphabet" {
  // The first two are Cyrillic and Greek, and look just like B and A.
  (name, shown) = each(("\u{412}", "\u{432}"), ("\u{391}", "\u{3b1}"), ("É", "é"))
  expect lettered("+---+\n| {name} |\n+---+") == "+---+\n|1 {shown}|\n+---+"
}

// A seam with one lip. Only its edge and heading matter to the picture.
fn seam_at(x: Int, y: Int, heading: Heading) -> Seam {
  point = Point { x: 0, y: 0, z: 0 }
  lip = Lip { panel: 0, edge: Spot { x, y }, heading, joined_to: none, point, along: :top }
  Seam { lips: [lip], start: point, along: :top, length: 1 }
}

const three_pieces = """
  +-------+-------+
  | a     | b     |
  +-------+-------+
  | c             |
  +---------------+
  """

test "a cut between two panels has a letter for each side" {
  seams = [
    seam_at(4, 1, :right),
    seam_at(4, 1, :left),
    seam_at(1, 2, :down),
    seam_at(1, 2, :up),
    seam_at(7, 2, :up),
  ]
  expect draw_pattern(folded(three_pieces).pattern, seams).join("\n") == """
    +-------+-------+
    |  1 a A|B 2 b  |
    +C/D----+-----/E+
    |      3 c      |
    +---------------+
    """
}

test "squares widen for names past Z, which may hang over the outline" {
  seams = List.filled(26, Seam { ..seam_at(0, 0, :up), lips: [] })
    + [seam_at(0, 1, :left), seam_at(4, 1, :right), seam_at(4, 1, :left), seam_at(8, 1, :right)]
  expect draw_pattern(folded(three_pieces).pattern, seams).join("\n") == """
     +-----------+-----------+
    AA    1 a  AB|AC  2 b   AD
     +-----------+-----------+
     |          3 c          |
     +-----------------------+
    """
}
