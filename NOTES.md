# Notes

## Rules that must always hold
1. Folding never stretches or shrinks a panel.
2. A cut line is never bent: a panel only gets its place in the carton through folds.
3. Every fold ends up as a right angle, bent the way that I drew it, or I'm told that the carton won't
   fold.
4. Every glue tab lies flat against another panel, all of it, or it's reported.
5. Every uncovered square of the body's surface, steps and risers included, is listed unless I marked
   it as open.
6. An arrow on a wall that doesn't point up is reported.
7. Edges get the same letter only if they meet in the folded carton.
8. An unmarked window in a panel is listed wherever it ends up, unless other card covers it or it's
   on a part of the body's sides that I marked as open.
9. Naming a panel `header` or `step` never changes the finished size, how the carton folds, or what's
   said of its tabs and labels.
10. Changing the words in a panel's quotes never changes its name, its kind, or what's said of its
    arrows, though it may get the drawing refused by rule 11.
11. Quotes never hide an upright cut or fold that runs into a `+`, or that carries on outside wording,
    on the very next line above or below. It's read as I drew it, or the drawing is refused.
12. Outside wording, a no-break space (U+00A0) in place of a space never changes the answer.

## Other rules
- `~~~` across, or `~` upright, is a reverse fold, which bends toward the printed side. In every other
  rule it's a fold. `~` may stand at a corner too, and anywhere else it's refused as off the grid.
- Wording is everything from one `"` to the next on the same line, paired from the left, and may be
  empty. It may have any characters that are one column wide, and none of them is a line, a corner,
  an arrow or part of a name. A quote with no partner, or a curly one, is part of a word.
- A quote straight after a digit of any script, or a fraction such as `½` or `⅜`, is an inch mark. It
  never begins wording, though it ends wording that has begun. `²` and `①` don't count as digits.
- Of several signs in wording that carry on a line, the first in reading order is given. That comes
  ahead of every complaint but those about a character's width, an `open:` line or having no pattern.
  A sign in a comment or an `open:` line carries nothing on.
- Wording is writing: it makes a piece a panel, even one that says `open`, and it's refused outside
  the pattern, or as off the grid if it covers a corner that a line runs into. It ends a word that it
  touches, so `a"b"c` is named `a c`, and the full stop in `"Hi".` is refused as if it stood alone.
- Wording is shown only in the last column under `Panels`, even if the carton tears: exactly as it
  was written, with its quotes, in reading order and one space apart.
- The base always lies print down, so card may end up below it. The body's bottom is then that low.
- A header is a panel that ends up as a wall, with `header` among its words, in capitals or not.
  `Header-2` counts, and `headers` doesn't. There may be several.
- The body is the finished size with its top lowered to the highest point of any panel that's neither
  a header nor a glue tab. If that leaves no height, it's the finished size.
- A step is a panel, other than a glue tab, that has `step` among its words, as with `header`, and
  ends up facing the top, above the body's bottom. The body loses everything straight above the
  smallest rectangle that holds a step, so where steps lie over each other the lowest counts.
- The report gives the body's size, ignoring steps, only if it's lower than the finished size. Then
  each step has a line, in panel order, with its height above the body's bottom, even if the body
  loses nothing by it.
- A side is all of the body's surface that faces that way, for `open:` lines, drawn openings, windows
  and "Open side". The air above the body or a step is no problem.
- An uncovered area lies in one plane, and says how far that's set in from where the side would be
  without steps. Within a side, those that are set in least come first, and ties go in reading order.
  An area is listed even if its view hides it. "Open side" is for one area that's all of a side.
- A wall's view has the full finished height, and rows count from its top. Each square of a view looks
  straight in through the air, and shows the first that it meets of: card other than a glue tab, `#`
  for a listed window's uncovered square, or that side of the body. If it meets none, it's `open`. A
  window's square that's on the side shows as the side does, so it's `open` if the side is marked.
- A view draws no line between uncovered squares at different depths. They're shaded as one patch,
  though they're listed as separate areas.
- A panel that's seen from its unprinted side has `plain` in place of its name, and no arrows. That
  isn't a problem.
- A glue tab's word may be in capitals or not, and ends at whatever isn't a letter. So `dust-tabs`,
  `tab2` and `GlueFlap` count, and `table`, `tablets` and `SideGlue` don't.
- A glue tab doesn't add to the finished size, doesn't cover a side, can't hold up another tab, and
  can't be the base.
- A label that ends up sideways is a problem too. On a lid or a step, up is toward the back, so a
  label there is judged only if a panel is the front. A label underneath is never judged.
- Only the finished carton is checked, and not the order of folding or of overlapping layers. So a
  strip that winds round twice with both ends tucked inside passes, though it can't be made.
- Overlaps and cut-out pieces are listed, but aren't problems in themselves. A panel that no folds
  join to the base, panels that cross at a right angle, and a carton with no height are problems.
- A window is a blank piece that one panel goes all round, even if it shares that gap with other
  pieces, an opening or a tongue. A notch isn't one, and nor is a piece that crosses a fold.
- A window is a problem if any square of it ends up off the body's sides with no card but glue tabs
  on it, whatever the `open:` lines say, unless it's in a glue tab or a loose panel. These come
  after the other uncovered areas, in reading order, each with the size and place of its whole piece.
- A tongue may pass through a slit. Card has no thickness.
- If a ring of folds would tear, the report names one fold in it, and checks nothing else.
- A panel named `base` wins over one named `bottom`, even an earlier one. Of several with the same
  name, whether `base`, `bottom` or `front`, the first in reading order is used. On the command line,
  a name that several panels have is refused, and `2` means panel number 2 even if another is named "2".
- With no base named or chosen, a carton is refused with exit 2 if standing on the largest panel
  would make the panel named `front` face the top or the bottom. A tear is reported first. `--front`
  doesn't lift the refusal: only naming or choosing a base does.
- `front` has to be the whole name. So `front header` is a header but not the front, though `--front`
  can choose it.
- With no front chosen, or one named `front` that doesn't end up as a wall, the front is the side on
  the base's upper edge in the drawing.
- An `open:` line names sides as the carton stands in that run, so `--base` and `--front` change
  which panels it's about. A drawn opening moves with its panels.
- A drawn opening carries straight on from the panels around it, or turns as a fold that it hangs by
  does. It doesn't carry on past a fold that touches it, so a window wraps round a corner with its
  card. It never excuses more squares than it has. "open here" is a panel's name.
- `o` or `O` alone in a piece that's cut all round, of any size, means what `open` does. With a fold,
  it's a panel's name, where `open` would be an opening.
- Where the panels around an opening disagree, it follows a fold before a cut, and then the longest
  border. Each square passes over a panel that would put it outside the body, ignoring steps, or a
  header that would put it outside the finished size. If it ends up inside the body, above it or in
  the air above a step, it stays there and excuses nothing. It never follows a glue tab. Where two
  panels have an equal say, it excuses neither place.
- Where panels overlap, the one that shows is taken to be one that isn't a tab, then one with an
  arrow, then the largest, and then the first. A view prefers one whose print faces it before it goes
  by arrows, but the lettering of seams doesn't.
- A fold is lettered where another edge meets it. A cut edge that's hidden behind another panel
  isn't lettered. After Z come AA, AB and so on.
- The flat pattern has panels' names in lower case, so that a capital there is always a seam's.
- The top and the bottom are viewed as if the carton were tipped, so the front is at the lower edge
  of the top's view, and at the upper edge of the bottom's.
- A drawing is refused, with a line and a column, if its outline has a gap, a fold doesn't divide
  two areas, a line is off the grid, there's writing outside it, or a character isn't one column wide.
- So is a word that could be a line or an arrow: one with a symbol such as `─`, `=`, `▼` or `;`, one
  with `ˆ`, `ˇ`, `ꞈ`, `ꜛ` or `ꜜ`, one with no letter or number but `v`, or one that's written in a line,
  as in `+-2-+`. Any other letter may be in a name, even one such as `Λ` or `ˬ`. So may currency signs
  and `& % # @ ? © ® ™ ° × №`, even alone. The message about an unknown sign ends
  `draw with + - | . : ~ and ^ > v <`.
- Other spaces that are one column wide, such as U+2009 and U+202F, are spaces in the pattern, but not
  in an `open:` line or before a comment's `#`.
