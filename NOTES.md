# Notes

## Rules that must always hold

1. I never get a figure from impossible measurements, or from a file with a line that wasn't
   understood, two headers, or one radius more than 4 times another. I'm told what's wrong.
2. I never get a figure when a wide stretch of the trunk wasn't measured.
3. No wood is counted in an open wound, however narrow it is and whatever is on either side. Across
   a wound, the outline never dips inside the even change between the drillings on either side.
4. Strength is taken about the balance point of the wood that's left, out to the farthest of that
   wood, and is compared with the same outline if solid. The one exception is a cautious wall that
   the tolerance takes all of: it adds no area, but its outer face can still be the farthest wood.
5. No direction that was tried has a lower modulus than the one that I'm shown, and directions
   between my drillings are tried too. The direction that's named has that modulus, except that:
   - If separate directions tie (within 0.001%), as mirror images do, or a whole stretch of 2° or
     more does, the one that has lost the most is named, give or take 0.01 of a point.
   - If every direction is within 0.05% of the lowest, the weakest is "any", and the one that has
     lost the most stands for them all.

   Those allowances go by the trunk's true curves, at every angle.
6. The order of my lines and my unit of length don't change the loss. Where I start my angles
   doesn't change which directions tie. But the figures are taken at whole tenths of a degree, so
   another start can move a loss's last digit.
7. The cautious section never has wood where the measured one has none, and the cautious loss is
   never below any other loss in the report. So I'm never told "under the limit" when any of them
   reaches my limit.
8. The report never calls a tree safe.
9. Bark is allowed for only with `--bark`. The loss under the bark is then the greatest that I'd get
   by subtracting the bark by hand, and the verdict is never more reassuring than it would be that
   way, or without `--bark`.
10. If there's a thin gap, an undecided report sends me to the thinnest first.

## Other rules

### The file and the options

- A thickness of 0 is an open wound, and an angle of 360 is the same as 0.
- A line's fields are split by commas or by spaces but not both, so `90 30,5` is refused. Among
  commas, a decimal comma can't be seen: `22,5,open` is a wound of radius 5 at 22°.
- A line that begins with a spreadsheet's `#N/A` is a comment, so a wound on it is missed.
- A line, and so a comment, ends at any of Unicode's line breaks, including a lone carriage return.
- Only the file's first line may begin with a byte-order mark. So two spreadsheet exports that are
  joined can be refused at the second header for a wrong number, without the word "header".
- The file's numbers, a tolerance and a bark are rounded to six places before they're checked or
  subtracted. A radius has to be from 0.000001 to 1,000,000.
- A limit is never rounded: `20.50` is 20.5, and `20.55` is a wrong option.
- An option that's given twice is wrong.

### Refusals

- Two readings less than 0.01° apart are refused as the same hole, even if they agree.
- One sound drilling is enough wood for a figure.
- Only the first problem in a file is reported. Radii that are more than 4 times apart come last of
  all. That reason gives the largest and the smallest, each with the first line that has it.
- A file's own refusal comes before any under the bark. Of those, a radius of 0 or less comes first,
  and the reason gives the first line that has one, with its radius as written. A reason for radii
  that are more than 4 times apart gives them with the bark taken off.

### The figures

- Beside a wound, a wall keeps its drilled thickness, but never reaches past the center.
- The bark comes off before sunken wounds are raised. A drilling that has become a wound keeps its
  radius, and can be raised too.
- A direction is named by the lowest tenth of a degree in its dip, or by one inside its stretch of
  ties. If two sharp dips nearly tie, the one that's truly lower is named, even if the other has the
  lower tenth.
- When directions tie, a loss that's worked out from the two moduli in the report can be about 0.05
  of a point above the one shown.
- If only a sliver of wood is left, a direction between two tenths can have a far lower modulus, but
  the loss is 100.0% either way.
- A loss can be below zero, as when a wound takes away a ridge that was the farthest wood. It's
  shown as it is, with a caution, even if it's only in the table or only under the bark.
- A doubt that's halfway between two hundredths, to nine places, is rounded up.

### The layout

- Raised radii, equal doubts and equally thin gaps are put in order by their true angles, so 359.97°
  comes last, though it shows as 0.0°.
- Each `*` in the sketch is in the cell nearest the point that's 11 rows' length from the center in
  its direction, at two columns to a row. The picture keeps its empty rows, except at either end.
