# Reviews

## 2027-01-09, of 33bfd0e
One small bug, which refuses a good drawing. I found no report that breaks the written rules.

### What I tried
- About 3,000 random cartons against a model of my own, with odd shapes, reverse folds, tabs, headers,
  steps, windows, and keywords and signs in wording. It agreed on the size, each panel's name, facing
  and wording, the number of uncovered squares on each side, the numbers of listed windows, tabs and
  labels, the collisions, the overlaps and the views' shading. It had no openings, and didn't check seams.
- 30,000 damaged copies of the sample drawings, some with `--base` or `--front`. None crashed, and
  about 2,600 got a report. With no pair of quotes on a line, each gave the same output as the build
  from before wording, but for the `~` in the message.
- By hand: openings, inch marks, curly quotes, wording on two lines, odd characters, CR LF, the same
  drawing twice, a report fed back in, an empty file, a folder, and odd values for `--base`.
- Large drawings. 40,000 panels, windows or pieces of wording each took under a second. A zigzag of
  3,000 panels took 7 s and 650 MB, for a report of 36 MB.

### Bug: a no-break space isn't a space in an `open:` line, or before a comment
**Input:** a drawing whose spaces are no-break spaces (U+00A0), as they can be if it's pasted from a
web page or an e-mail.

    sed 's/ /\xc2\xa0/g' examples/counter-tray.txt | tmp/main

**Right answer:** the usual report, test/golden/counter-tray.out, and exit 1. NOTES.md says "Outside
wording, a no-break space is a space", and that's the report if the `open:` line alone keeps its
plain space.

**What it did:** exit 2, with this, of a line that looks just like `open: top`:

    carton: line 2, column 6: expected a side: front, right, back, left, top or bottom

One no-break space after `top` does the same. One before `open:` is refused as off the grid, and one
before a comment's `#` with "begin a comment's line with #". A plain space may indent either line.

### For the owner to decide
These follow the written rules, but could hurt. The first four can end in "no problems" and exit 0.

1. **An inch mark can hide a fault.** NOTES.md asks about two that hide a fold. They can hide an arrow
   or a window too, and one inch mark is enough if there's wording later on its line. Take this tray:

       open: top, left, right
       +-------------------+
       |      front ^      |
       +...................+
       |       base        |
       +...................+
       | 12" back ^ "Fresh"|
       +-------------------+

   It passes, with a panel named `12 Fresh"` whose wording is `" back ^ "`. Without `"Fresh"`, its
   upside-down label is reported. And with `|  12"  |   |  9"   |` as its middle row, the window in
   item 2 becomes card, and the carton passes. Should a line with an odd number of quotes, three or
   more, be refused? Should a quote straight after a digit start wording at all?

2. **A window that's one square wide can't be marked as open,** since it has three columns and `open`
   needs four. So a header with a small hole to hang it by can never pass:

       open: top, left, right
       +-------------------+
       |      front ^      |
       +...................+
       |       base        |
       +...................+
       |     header v      |
       |       +---+       |
       |       |   |       |
       |       +---+       |
       |                   |
       +-------------------+

   `|open|` is refused as off the grid. `| o |`, which is how the report shows such an opening, is a
   loose panel. Typing `open` over the window's right side passes, but only because the window has
   become card, in a panel named `header open`. Should `o` mark an opening?

3. **Card can pass through an unbroken panel, if it lies against it on the way.** With `open: left,
   right`, draw a strip that's 3 wide, with panels of these lengths from the top down: `front` 1,
   `base` 3, `back` 1, `lid` 3, `tuck` 1, `foot` 2, `post` 1, `shelf` 1 and `header` 1. Make the last
   fold a reverse fold. The post stands inside the box and the header on top of it, with no slit in
   the lid, and it passes. With `header` 2 in place of the last three, it's a collision. NOTES.md says
   that the order of layers isn't checked. Should it be?

4. **A sunken lid that's too short passes,** as README.md warns. With `open: top, left, right`, the
   same kind of strip with `front` 2, `base` 3, `back` 2, `rim` 1, `drop` 1 and, after a reverse fold,
   `lid` 1 leaves a gap of 3 x 1 beside the lid that isn't listed. A window of that size would be.

5. **Curly quotes, and wording that runs on to a second line, are read as a name.** So `“Super glue”`
   still makes a wall a glue tab, and so does `"Now with` above `extra glue"`. The report shows it, as
   an open side and a misplaced tab, but doesn't say that the quotes are the cause.
