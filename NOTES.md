# Notes

## Open questions about the spec

- Should rule 6 hold to the last digit? Which directions tie doesn't depend on where the angles
  start. But the figures are still taken at whole tenths of a degree from north, since rule 5 gives
  the named direction's loss and other answers were to stay as they are. So another start can move a
  printed loss by 0.1, as it does for a few trunks in a hundred, and with it a verdict that's just
  at the limit. Taking the losses between the tenths would end that, and change as many of today's.

## Rules that must always hold

1. I never get a figure from impossible measurements, or from a file with a line that wasn't
   understood. I'm told what's wrong.
2. I never get a figure when a wide stretch of the trunk wasn't measured.
3. No wood is counted in an open wound, however narrow it is and whatever is on either side.
4. Strength is taken about the balance point of the wood that's left, out to the farthest of that
   wood, and is compared with the same outline if solid. The one exception is a cautious wall that
   the tolerance takes all of: it adds no area, but its outer face can still be the farthest wood.
5. No direction that was tried has a lower modulus than the one that I'm shown, and directions
   between my drillings are tried too. The direction that's named has that modulus, except that:
   - If separate directions tie (within 0.001%), as mirror images do, or a whole stretch of 2° or
     more does, the one that has lost the most is named, give or take 0.01 of a point.
   - If every direction is within 0.05% of the lowest, the weakest is "any", and the one that has
     lost the most stands for them all.

   Those allowances go by the trunk's true curves, at every angle, so where my angles start doesn't
   change which directions tie. A direction is then named by a tenth of a degree: the lowest in its
   dip, or one inside its stretch. If two sharp dips nearly tie, the one that's truly lower is
   named, even if the other has the lower tenth.

   The loss and the "if solid" figure are that direction's. The modulus is still the lowest of all,
   so a loss that's worked out from the two moduli can be about 0.05 of a point above the one shown.
6. The order of my lines, my unit of length and where I start my angles don't change the loss.
7. I never get a figure from a file with two headers, or with one radius more than 4 times another.
8. Across a wound, the outline never dips inside the even change between the drillings on either
   side.
9. The cautious loss is never below any other loss in the report.
10. I'm never told "under the limit" when any loss in the report reaches my limit.
11. The cautious section never has wood where the measured one has none.
12. The report never calls a tree safe.
13. The loss under the bark is the greatest loss that I'd get by subtracting the bark by hand.
14. Without `--bark`, no allowance for bark is made in any answer.
15. With `--bark`, the verdict is never more reassuring than without it, or than if I'd subtracted
    the bark by hand.
16. If there's a thin gap, an undecided report sends me to the thinnest first.

## Other rules

- The weakest direction is the one with the lowest modulus, and it leads the report. If another has
  lost a greater share, that follows as "Greatest loss".
- A wound reaches halfway to the reading on each side, and its radius is optional.
- Neighboring readings are at most 60° apart, and radii at most 120°. A raised radius counts too.
- A thickness of 0 is an open wound, and an angle of 360 is the same as 0.
- A line's fields are split by commas or by spaces but not both, so `90 30,5` is refused. Among
  commas, a decimal comma can't be seen: `22,5,open` is a wound of radius 5 at 22°.
- A line that begins with `#` is a comment, even a spreadsheet's `#N/A`.
- A line, and so a comment, ends at any of Unicode's line breaks, including a lone carriage return.
- Only the file's first line may begin with a byte-order mark. So two spreadsheet exports that are
  joined can be refused at the second header for a wrong number, without the word "header".
- Numbers are rounded to six places. A radius has to be from 0.000001 to 1,000,000.
- Two readings less than 0.01° apart are refused as the same hole, even if they agree.
- A trunk that's open at every angle is refused. One with any sound drilling gets a figure.
- Only the first problem in a file is reported. Radii that are more than 4 times apart come last of
  all. That reason gives the largest and the smallest, each with the first line that has it.
- Raised radii are listed by their true angles, so 359.97° comes last, though it shows as 0.0°.
- Beside a wound, a wall keeps its drilled thickness, but never reaches past the center.
- Directions are tried a tenth of a degree apart. If only a sliver of wood is left, one in between
  can have a far lower modulus, but the loss is 100.0% either way.
- A loss can be below zero, as when a wound takes away a ridge that was the farthest wood. It's
  shown as it is, with a caution, even if it's only in the table or only under the bark.
- A limit is never rounded: `20.50` is 20.5, and `20.55` is a wrong option. A tolerance or a bark
  is rounded before its range is checked, as the file's numbers are. An option that's given twice is
  wrong.
- A doubt that's halfway between two hundredths, to nine places, is rounded up.
- Equal doubts and equally thin gaps go by their true middles, so 359.97° comes last, though it
  shows as 0.0°.
- With `--bark`, the thin gaps and the doubts are those under the bark, even if it's the trunk as
  written that leaves the verdict undecided.
- The bark and the file's numbers are each rounded to six places before one is taken from the other.
- The bark comes off the radii as they're written, and sunken wounds are raised after that. A
  drilling that has become a wound keeps its radius, and can be raised too.
- A file's own refusal comes before any under the bark. Of those, a radius of 0 or less comes first,
  and the reason gives the first line that has one, with its radius as written. A reason for radii
  that are more than 4 times apart gives them with the bark taken off.
- Each `*` in the sketch is in the cell nearest the point that's 11 rows' length from the center in
  its direction, at two columns to a row. The picture keeps its empty rows, except at either end.
