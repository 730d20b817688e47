import ./helpers { folded }

// Each seam's panels and length.
fn seams_of(text: Str) -> List<(List<PanelId>, Int)> {
  find_seams(folded(text)).map(seam => (seam.lips.map(lip => lip.panel), seam.length))
}

test "a tray's walls meet at its corners, as high as both reach" {
  expect seams_of("""
            +---+
            |   |
            +   +
            |   |
    +-------+...+---+
    | left  :   :   |
    +-------+---+---+
    """)
    == [([0, 1], 2), ([0, 3], 1)]
}

test "a cut edge meets a tab's fold, and the tab's own cut edges are left out" {
  seams = find_seams(folded("""
    +---+---+---+---+---+
    |   :   :   :   :tab|
    +---+---+---+---+---+
    """))
  expect seams.size == 1
  expect seams[0].lips.map(lip => (lip.panel, lip.heading, lip.joined_to))
    == [(0, :left, none), (3, :right, 4)]
}

test "a flap that's hidden behind the lid doesn't split the lid's seams" {
  expect seams_of("""
    +-----------+---+
    |    lid    |   |
    +...........+...+-----------+
    |           :   :           |
    +-----------+---+-----------+
    """)
    == [([0, 4], 3), ([0, 1], 1)]
}

test "the two sides of a slit aren't a seam" {
  expect seams_of("+-------+---+\n|   |   :   |\n+       +   +\n|       :   |\n+-------+---+")
    .is_empty()
}

test letter {
  0   => "A"
  25  => "Z"
  26  => "AA"
  701 => "ZZ"
  702 => "AAA"
}
