# Reviews

## 2027-01-06, after `--bark`

**No bug found.** These were tried on the built program:

- 2,500 random files against a model written for this review: refusals, losses, the weakest
  direction and the cautious loss. Each accepted one was also turned and rescaled, and its `--bark`
  was compared with subtracting by hand.
- 2,000 mirrored trunks, full of ties, at four starting angles. And 2,000 files at the limits:
  radii of 0.000001 and 1,000,000, gaps of 0.01° and 60°, and slivers of wood. None crashed.
- 36,000 readings with `--bark` and `--limit`, and a million lines: about a second each.
- Odd, missing and repeated option values; other line endings, a byte-order mark and UTF-16; a file
  cut short, doubled or reached through a link; the report piped back in; and a full or closed
  output.

### For the owner to decide

Each of these follows the tickets, README.md or NOTES.md, but could leave a dangerous tree standing.

1. **A greater tolerance can give a more reassuring verdict.** Take `0 30 1`, with `30 30` at 60°,
   120°, 180°, 240° and 300°, and `--limit 65`. The cautious loss is 65.5% with no tolerance and
   69.8% with 0.5, both "undecided". With `--tolerance 1` it's 63.2% and "under the limit". A thin
   wall counts as the farthest wood until the tolerance takes all of it. No page warns of this.
   Should the cautious loss be the worst for any overreading up to the tolerance?
2. **`--bark` can say "under the limit" where subtracting by hand doesn't,** since the cautious
   section keeps its bark. The oak with `--bark 2 --limit 70` has a cautious loss of 67.5%, "under
   the limit". Subtracted by hand it has 76.8%, "undecided". README.md's advice to add the bark to
   the tolerance doesn't always make up for it. Take `0 24 2`, `60 38 38`, `120 27 27`, `180 28 26`,
   `240 28 28` and `300 38 38`. With `--bark 2 --tolerance 2 --limit 65` that gives 61.0%, "under
   the limit", and by hand 71.6%, "undecided". Should the trunk under the bark be the one judged?
3. **A loss under the bark that's past the limit is only "undecided".** A tube of radius 30 and wall
   6 with `--bark 3 --limit 50` shows 62.4% under the bark, "undecided" and "no gap stands out". By
   hand it's "at or over the limit". This is the open question in NOTES.md.

The gaps that the owner has already accepted still give reassuring figures with no warning:

- The oak's 56.1% is 50.9% if its wound's angle is `#N/A`, and 38.9% with a thickness of 40 for 4.5.
- A shell of radius 30 and wall 3 has lost 65.6%. With a solid tree's lines between its angles, and
  no second header, it gives 13.1%.

## 2027-01-06, a second look

**Two small bugs,** and neither changes a verdict. These were tried on the built program:

- 1,950 random trunks against a new model, for what the last review left out: the table, the area,
  the balance point, the wounds, the raised radii, "Drill next" and the sketch's marks.
- 5,000 symmetric trunks, turned by odd angles, mirrored and rescaled. And 14,000 oval ones, each at
  the thickness where its weakest direction switches.
- 300 round cavities with a known loss. Drilled every 2°, all were within 0.1 of a point. Each was
  also drilled six times, and then wherever "Drill next" said.
- Odd ways to write a number, spreadsheet cells, an option in place of another's value, odd file
  names and a slow pipe.

### Bugs

1. **Where the angles start can change "Strength lost" from 20.0% to 7.2%.** Take this trunk:

       0    30.7  19.5
       45   29.2  12.7
       90   36.3  8.5
       135  29.3  11.1
       180  30.2  19
       225  29.9  11.6
       270  36.4  17.7
       315  29.7  12.5

   It gives 20.0%, bending toward 91.6°. Add 11.25 to every angle, and it should give the same loss
   in the same direction on the tree, by rule 6 in NOTES.md. It gives 7.2%, toward 7.8°, which is
   85° away on the tree. Adding 0.05 or 33.75 does that too, but 10 or 22.5 doesn't.

   The two directions' moduli are 0.00105% apart in my model, so rule 5 alone would give 7.2% every
   time. It's rare: one of the 14,000 trunks above. The 20.0% is still shown, as "Greatest loss".
2. **The sketch can put a `*` well off the weakest direction.** Take `0 20 4`, `60 20 4`,
   `120 30 10`, `180 40 10`, `240 40 10` and `300 30 10`. The report says "toward 30.0° or 210.0°",
   and the legend says that `*` marks it, so the two marks should be on that line through the `+`.
   The upper one is 6 rows up and 11 columns right. At two columns to a row, that's 43°. The lower
   one is 10 rows down and 11 columns left, at 209°, so they aren't even opposite. A mark was more
   than 10° off in 40 of the 1,950 random trunks.

### For the owner to decide

**Following "Drill next" can end in "under the limit" for a tree that's over it.** This is the
thinner spot that README.md warns of, but here the advice never points to it. A gap with equal walls
at both ends has no doubt, and that's just how an off-center cavity looks at its thinnest.

Take a radius of 30, with a round cavity of radius 18 that's 11 off center toward 30°. It has really
lost 52.9%. Its walls at 0°, 60°, … 300° are 3.3, 3.3, 15.8, 22.4, 22.4 and 15.8. With `--limit 52`
I was sent to 90°, 330° and 150°, and then to 270°, 75° and 345°. With those drilled, it's "under
the limit", with a cautious loss of 50.1%. The wall at 30° is 1 thick, and was never suggested.
Should a wide gap between the thinnest walls be listed too?
