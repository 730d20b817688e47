# Notes

## Rules that must always hold
1. Folding never stretches or shrinks a panel.
2. A cut line is never bent: a panel only gets its place in the carton through folds.
3. Every fold ends up as a right angle, bent the way that I drew it, or I'm told that the carton won't
   fold.
4. Every glue tab lies flat against another panel, all of it, or it's reported.
5. Every uncovered square of the body's surface, steps and risers included, is listed unless I marked
   it as open.
6. An arrow on a wall that doesn't point up is reported.
7. Edges get the same letter only if they meet in the folded carton.
8. An unmarked window in a panel is listed wherever it ends up, unless other card covers it or it's
   on a part of the body's sides that I marked as open.
9. Naming a panel `header` or `step` never changes the finished size, how the carton folds, or what's
   said of its tabs and labels.
10. Changing the words in a panel's quotes never changes its name, its kind, or what's said of its
    arrows, though it may get the drawing refused by rule 11.
11. Quotes never hide an upright cut or fold that runs into a `+`, or that carries on outside wording,
    on the very next line above or below. It's read as I drew it, or the drawing is refused.
12. Outside wording, a no-break space (U+00A0) in place of a space never changes the answer.

## Other rules
These are the ones that neither SPEC.md nor README.md gives.

### Reading the drawing
- A drawing is refused, with a line and a column, if its outline has a gap, a fold doesn't divide two
  areas, a line is off the grid, there's writing outside it, or a character isn't one column wide. Any
  line's sign may stand at a corner that a line runs into, but a word or wording there is off the grid.
- A word could be a line or an arrow, and is refused, if it has a symbol such as `─`, `=`, `▼` or `;`,
  has `ˆ`, `ˇ`, `ꞈ`, `ꜛ` or `ꜜ`, has no letter or number but `v`, or is written in a line, as in `+-2-+`.
  The message ends `draw with + - | . : ~ and ^ > v <`. Any other letter may be in a name, even `Λ` or
  `ˬ`. So may currency signs and `& % # @ ? © ® ™ ° × №`, even alone.
- A reverse fold counts as a fold in every rule. Dots may be spaced out, and `↑ → ↓ ←` are arrows too.
- Wording may be empty. It ends a word that it touches, so `a"b"c` is named `a c`, and the full stop in
  `"Hi".` is refused as if it stood alone.
- A digit of any script makes an inch mark, but `²` and `①` don't.
- Of several signs in wording that carry on a line, the first in reading order is given. That comes
  ahead of every complaint but those about a character's width, an `open:` line or having no pattern.
  A sign in a comment or an `open:` line carries nothing on.
- Other spaces that are one column wide, such as U+2009 and U+202F, are spaces in the pattern, but not
  in an `open:` line or before a comment's `#`.
- The words that make a glue tab, a header or a step may be in capitals or not, and end at whatever isn't
  a letter. So `dust-tabs`, `GlueFlap` and `Header-2` count, and `table`, `SideGlue` and `headers` don't.

### Standing and folding
- A panel named `base` wins over one named `bottom`, even an earlier one. Of several with the same name,
  whether `base`, `bottom` or `front`, the first in reading order is used. On the command line, a name
  that several panels have is refused, and `2` means panel number 2 even if another is named "2".
- `--front` has to choose a wall, and doesn't lift the refusal of a guessed base that lays `front` flat.
  That refusal comes first, and a tear is reported in place of either.
- With no front chosen, or one named `front` that doesn't end up as a wall, the front is the side on
  the base's upper edge in the drawing.
- Card may end up below the base. The body's bottom is then that low.
- If a ring of folds would tear, the report names one fold in it, and checks nothing else.
- Card has no thickness, so a tongue may pass through a slit. Panels that cross at a right angle are a
  problem, and so is a carton with no height. Overlaps and cut-out pieces are listed, but aren't
  problems.
- On a lid or a step, a label's right way up is toward the back.

### Windows and openings
- A window may share its gap with other pieces, an opening or a tongue. Off the body's sides, no `open:`
  line excuses it.
- An `open:` line names sides as the carton stands in that run, so `--base` and `--front` change which
  panels it's about. A drawn opening moves with its panels.
- A drawn opening doesn't carry on past a fold that touches it, so a window wraps round a corner with
  its card. It never follows a glue tab.
- Where the panels around an opening disagree, it follows a fold before a cut, and then the longest
  border. Where two have an equal say, it excuses neither place. Each square passes over a panel that
  would put it outside the body, ignoring steps, or a header that would put it outside the finished size.
  If it ends up inside the body, above it or in the air above a step, it stays there and excuses nothing.

### The report
- Each step has a line, in panel order, with its height above the body's bottom, even if the body loses
  nothing by it.
- Within a side, the uncovered areas that are set in least come first, and ties go in reading order.
  Windows come after all the sides, in reading order, each with the size and place of its whole piece.
- A panel's pieces of wording are shown in reading order and one space apart, even if the carton tears.
- A wall's view has the full finished height, and rows count from its top. The top and the bottom are
  viewed as if the carton were tipped, so the front is at the lower edge of the top's view, and at the
  upper edge of the bottom's.
- Each square of a view shows the first that it meets of: card other than a glue tab, `#` for a listed
  window's uncovered square, or that side of the body. If it meets none, it's `open`. A window's square
  that's on the side shows as the side does, so it's `open` if the side is marked. Uncovered squares are
  shaded as one patch even if they're set in differently. A `plain` panel shows no arrows.
- Where panels overlap, the one that shows is taken to be one that isn't a tab, then one with an arrow,
  then the largest, and then the first. A view prefers one whose print faces it before it goes by arrows,
  but the lettering of seams doesn't.
- A fold is lettered where another edge meets it. After Z come AA, AB and so on. The flat pattern has
  panels' names in lower case, so that a capital there is always a seam's.
