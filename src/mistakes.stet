// Why a drawing is refused, and where.

// A place in the file, counted from 1 as an editor does.
pub data Position { line: Int, column: Int }

Position is Shown {
  fn text(self) -> Text { "line {@line}, column {@column}" }
}

pub table Mistake  | message: Str {
  no_pattern       | "there's no pattern here: draw its corners with +"
  odd_width        | "this character isn't one column wide: use spaces, and not tabs"
  off_grid         | "this isn't on the grid: corners are 4 columns and 2 lines apart"
  unknown_sign     | "this isn't a line, an arrow or a name: draw with + - | . : ~ and ^ > v <"
  hidden_line      | "this is in quotes, but carries on a line: add a quote, or move the wording"
  unknown_side     | "expected a side: front, right, back, left, top or bottom"
  outline_gap      | "this line has no card on either side: is there a gap in the outline?"
  fold_on_outline  | "this fold has card on one side only: is there a gap in the outline?"
  fold_stops_short | "this fold has the same panel on both sides: it has to run from cut to cut"
  stray_writing    | "this is outside the pattern: begin a comment's line with #"
  no_panels        | "there's no panel here: a panel has a fold, a name or an arrow"
}

pub data BadDrawing { mistake: Mistake, position: Position }
