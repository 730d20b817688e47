# Notes

## Open questions
SPEC.md is a brief, so these were decided without the owner.

- **Do folds ever go the other way?** The spec has one kind of dotted line, so every fold bends away
  from the printed face. A reverse fold can't be drawn.
- **Should `--front` lift the refusal to lay the panel named `front` flat?** It doesn't: only naming
  or choosing a base does.
- **Is a panel named `front header` the front?** No, since `front` has to be the whole name. It's a
  header, and `--front` can choose it.

## Rules that must always hold
1. Folding never stretches or shrinks a panel.
2. A cut line is never bent: a panel only gets its place in the carton through dotted lines.
3. Every dotted line ends up as a right angle, or I'm told that the carton won't fold.
4. Every glue tab lies flat against another panel, all of it, or it's reported.
5. Every uncovered square of the body's six sides is listed, unless I marked it as open.
6. An arrow on a wall that doesn't point up is reported.
7. Edges get the same letter only if they meet in the folded carton.
8. An unmarked window in a panel is listed wherever it ends up, unless other card covers it or it's
   on a part of the body's sides that I marked as open.
9. Naming a panel `header` never changes the finished size, how the carton folds, or what's said of
   its tabs and labels.

## Other rules
- A header is a panel that ends up as a wall, with `header` among its words, in capitals or not.
  `Header-2` counts, and `headers` doesn't. There may be several.
- The body is the finished size with its top lowered to the highest point of any panel that's neither
  a header nor a glue tab. If that leaves no height, it's the finished size.
- The six sides are the body's, for `open:` lines, drawn openings and "Open side". The air above it
  is no problem. The report gives the body's size only if it's lower than the finished size.
- The top's view is of the body's top. A wall's view keeps its full height, and rows count from its
  top. Above the body it shows card, `#` for a listed window's uncovered squares, and else `open`.
- A glue tab doesn't add to the finished size, doesn't cover a side, can't hold up another tab, and
  can't be the base.
- A label that ends up sideways is a problem too. On the lid, up is toward the back, so a label
  there is judged only if a panel is the front. A label underneath is never judged.
- Only the finished carton is checked, and not the order of folding or of overlapping layers. So a
  strip that winds round twice with both ends tucked inside passes, though it can't be made.
- Overlaps and cut-out pieces are listed, but aren't problems in themselves. A panel that no folds
  join to the base, panels that cross at a right angle, and a carton with no height are problems.
- A window is a blank piece that one panel goes all round, even if it shares that gap with other
  pieces, an opening or a tongue. A notch isn't one, and nor is a piece that crosses a fold.
- A window is a problem if any square of it ends up off the body's sides with no card but glue tabs
  on it, whatever the `open:` lines say, unless it's in a glue tab or a loose panel. These come
  after the other uncovered areas, in reading order, each with the size and place of its whole piece.
- A tongue may pass through a slit. Card has no thickness.
- If a ring of folds would tear, the report names one fold in it, and checks nothing else.
- If several panels are named `base`, `bottom` or `front`, the first in reading order is used. On
  the command line, a name that several panels have is refused, and `2` means panel number 2 even if
  another is named "2".
- With no base named or chosen, a carton is refused with exit 2 if standing on the largest panel
  would make the panel named `front` face the top or the bottom. A tear is reported first.
- With no front chosen, or one named `front` that doesn't end up as a wall, the front is the side on
  the base's upper edge in the drawing.
- An `open:` line names sides as the carton stands in that run, so `--base` and `--front` change
  which panels it's about. A drawn opening moves with its panels.
- A drawn opening carries straight on from the panels around it, or turns if its line is dotted. It
  doesn't carry on past a fold that touches it, so a window wraps round a corner with its card. It
  never excuses more squares than it has. "open here" is a panel's name.
- Where the panels around an opening disagree, it follows a dotted line before a solid one, and then
  the longest border. Each square passes over a panel that would put it outside the body, or a header
  that would put it outside the finished size. It excuses nothing if it ends up inside the body or
  above it. It never follows a glue tab. Where two panels have an equal say, it excuses neither place.
- Where panels overlap, the one that shows is taken to be one that isn't a tab, then one with an
  arrow, then the largest, and then the first.
- A fold is lettered where another edge meets it. A cut edge that's hidden behind another panel
  isn't lettered. After Z come AA, AB and so on.
- The flat pattern has panels' names in lower case, so that a capital there is always a seam's.
- The top and the bottom are viewed as if the carton were tipped, so the front is at the lower edge
  of the top's view, and at the upper edge of the bottom's.
- A drawing is refused, with a line and a column, if its outline has a gap, a fold doesn't divide
  two areas, a line is off the grid, there's writing outside it, or a character isn't one column wide.
- So is a word that could be a line or an arrow: one with a symbol such as `─`, `=`, `▼` or `;`, one
  with no letter or number but `v`, or one that's written in a line, as in `+-2-+`. Currency signs
  and `& % # @ ? © ® ™ ° × №` may be in a name, even alone. A no-break space is a space.
