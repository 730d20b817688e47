# Notes

## Open questions
SPEC.md is a brief, so these were decided without the owner.

- **Do folds ever go the other way?** The spec has one kind of dotted line, so every fold bends away
  from the printed face. A reverse fold can't be drawn.
- **What are the sides of a carton that isn't a plain box?** They're the six sides of the smallest
  box around its panels. So the space beside a header card, or above a sunken lid, counts as
  uncovered until it's marked as open. That lists too much and never too little.
- **Is a label on the lid ever upside down?** Only for someone at the front, so it's judged only if
  a panel was chosen as the front. A label underneath is never judged.
- **Does the order of folding matter?** Only the finished carton is checked, and not whether one
  panel would be in another's way while it's being folded.

## Rules that must always hold
1. Folding never stretches or shrinks a panel.
2. A cut line is never bent: a panel only gets its place in the carton through dotted lines.
3. Every dotted line ends up as a right angle, or I'm told that the carton won't fold.
4. Every glue tab lies flat against another panel, all of it, or it's reported.
5. Every uncovered area is listed, unless I marked it as an intended opening.
6. An arrow on a wall that doesn't point up is reported.
7. Edges get the same letter only if they meet in the folded carton.
