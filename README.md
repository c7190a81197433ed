# Tree Decay Section Reporter

`trunk` rebuilds a hollow trunk's cross-section from an arborist's drillings, finds the direction in
which it's weakest in bending, and says how much strength it has lost there against the same outline
if solid.

    stet build
    tmp/main examples/oak.txt

The report begins like this, and goes on to a table of directions and a sketch of the section.

    Strength lost      56.1% in the weakest direction
    Weakest direction  bending toward 116.6° or 296.6°
    Bending axis       26.6° or 206.6°, through the balance point
    Section modulus    24322, against 55436 if solid
    Greatest loss      56.5%, bending toward 106.6° or 286.6°

    Readings           10, with a radius of 39 to 44
    Open wounds        120.0° to 140.0°
    Radius raised      at 130.0°
    Sound wood         48.6% of the area
    Balance point      10.57 from the center, toward 281.9°

It exits with 0 for a report, 1 if the measurements are refused, 2 for a wrong command line or a
file that can't be read, and 3 if the report couldn't be written. `-` reads standard input.

## The file

Each line has an angle in degrees clockwise from north, the outer radius, and the thickness of sound
wood or the word `open`. Use any one unit of length, and spaces or commas between the fields. Lines
can be in any order, one header may stand anywhere, and `#` starts a comment.

    angle  radius  thickness
    0      41      14
    60     43      8
    120    39      open    # a wound, whose radius may be left out
    180    42      13
    240    44      44      # sound all the way to the center
    300    42      24

Readings must be at most 60° apart all the way around, so it takes at least six, and radii at most
120° apart. The largest radius may be at most 4 times the smallest, as they're written. A wound's
radius counts for both. A file is also refused if it has an impossible number, wood that's thicker than
its radius, two readings at one angle, no sound wood, or a second header.

Two mistakes can't be noticed, and either can give a reassuring figure:

- Two trees under one header, or under none. If they share no angle, they're taken for one trunk, so
  give each tree a file of its own.
- A wrong number that's still possible, such as a radius of 34 for 43, or a thickness of 14 for 1.4.
  Check the sketch against the tree.

## How the figure is worked out

- Between drillings, the radius and the thickness change evenly with the angle. Everything behind
  the sound wood counts as hollow, as far as the center.
- A wound has no wood, and reaches halfway to the drilling on each side. To pin down its width, mark
  it `open` just inside each edge and drill just outside.
- A wound's radius may have been measured to its sunken face, which would hide some of the loss. So
  if it's below the even change between the nearest sound drillings on either side, it's raised to
  that, for every figure and the sketch. A wound with no radius follows the radii on either side, as
  raised. The report lists the raised ones, but gives the range of radii as they were written.
- Strength is the section modulus: the second moment of area about an axis through the wood's
  balance point, divided by the distance to the farthest wood on either side.
- The weakest direction has the lowest modulus, to a tenth of a degree. On a trunk that isn't round,
  another direction may have lost a greater share, and then that's shown as "Greatest loss". If
  several directions are equally weak, the one that has lost the most is named. It gives the loss
  and the "if solid" figure, but the modulus that's shown is always the lowest of all.
- Directions are equally weak if their moduli are within 0.001%, and the weakest is "any" if all are
  within 0.05%. That's judged between the tenths too, and doesn't depend on where your angles start.
  Only a trunk within the arithmetic's own rounding of an allowance may go either way. That limit is
  a billionth of the modulus (0.0000001%). It can be more on a mere sliver, or where the outline
  narrows so steeply beside a wound that a wall ends at the center.
- The figures are taken at whole tenths of a degree, so another start can still move a loss's last
  digit. That can tip a verdict that's just at the limit.

The figure is about the section's shape alone. It says nothing of wind load, the wood's quality, or
a thin wall's buckling or splitting, so it isn't a verdict that a tree is safe.

## The loss under the bark

Bark carries no load. If your radii and your drill's depths both start at the outside of it, give
its thickness as `--bark LENGTH`, in the file's unit: 0 to 1,000,000, rounded to six places. **It's
only for numbers that include the bark.** If yours start at the wood, it would come off twice.

With `--bark 2`, the oak's first paragraph ends with this, ahead of any caution:

    Under the bark     greatest loss 66.3%, with 2 taken off

That length comes off every written radius, a wound's too, and off every thickness. A drilling
that's left with 0 or less is an open wound. From there it's worked out as a file with those numbers
would be, against its own smaller outline if solid, and the line gives its greatest loss in any
direction. The other figures, the table and the sketch are from your readings as written, except
for the paragraph on your limit, below.

If the file is accepted but the trunk under the bark would be refused, such as for having no sound
wood or a radius of 0 or less, it exits with 1 and no report, and the reason says "under the bark".

## Judging a trunk against your limit

Even blending flatters an off-center cavity: one that has really lost 54% can give 46% from six
drillings. Give a limit, and the report adds a cautious loss, a verdict and where to drill next.

- `--limit PERCENT` is from 0.1 to 100, in whole tenths. The limit is your own choice as the
  arborist. The program doesn't suggest one.
- `--tolerance LENGTH` is how much a thickness may have been overread, in the file's unit: 0 to
  1,000,000, rounded to six places. It's 0 if left out, and needs `--limit`.

With `--limit 60 --tolerance 0.5`, the oak's report has this after its first paragraph:

    Limit              60%, with a tolerance of 0.5
    Cautious loss      69.9%, against 56.5% as measured
    Verdict            undecided
    Drill next         at 175.0°, 222.5°, 20.0°

The cautious section has the same outline. In each gap between neighboring readings:

- If either is a wound, the whole gap has no wood.
- If both are sound to the center, the gap stays solid, whatever the tolerance.
- Otherwise the wall has the thinner of the two thicknesses, less the tolerance, all the way across.
  If that's 0 or less, the gap adds no area, but its outer face still counts when finding the
  farthest wood, since a skin of that wall may be left.

The loss "as measured" is the greatest in any direction, so it can be above the first line's. The
cautious loss is the cautious section's greatest, about its own balance point and against the same
solid outline, or the loss as measured if that's greater. With no wood left it's 100.0%. When much
of the trunk is open, thinning can still lower the figure slightly, so a greater tolerance can too.

With `--bark`, both losses are also worked out for the trunk under the bark, as for a file with its
numbers and with the same tolerance, and the report shows the greater of each. So the verdict is
never more reassuring than without `--bark`, or than if you'd subtracted the bark by hand. "Drill
next" goes by the trunk under the bark, even if it's the trunk as written that's undecided.

**The cautious loss is no guarantee,** since a thinner spot can hide between two drillings.

The verdict compares the losses as they're printed. Each one exits with 0, and none means that a
tree is safe.

- `at or over the limit`: the loss as measured reaches your limit.
- `under the limit`: the cautious loss is below it.
- `undecided`: neither.

If it's undecided, "Drill next" lists the middles of up to three gaps, with none twice:

- First comes the thinnest of the thin gaps, if there is one. A gap is thin if it's at least 20°
  wide, and each end has wood, isn't sound to the center, and is strictly thinner than the next
  reading beyond that end. A wound counts as 0. The thinnest is the one whose two thicknesses add up
  to the least. **A thinner spot can still hide,** in that gap or in another.
- The other gaps follow, most doubt first. A gap's doubt is its wood as measured, less its wood in
  the cautious section with no tolerance, as a percentage of the whole solid area, to two places.
  Those under 2° wide or with a doubt of 0.00 are passed over.

Ties go by their middles, clockwise from north. With no gap to list, it says `no gap stands out`.

## What's proved, and what's tested

The proofs cover which readings are accepted, where there's wood, and how a direction and a verdict
are chosen. **That the figures themselves are right is only tested.**

Proved, for any run that doesn't crash:

- **Lines.** Every line that isn't blank, a comment or the header gives a reading with the numbers
  that were written, or the file is refused. A line is refused exactly when it isn't a possible
  reading, or is a second header.
- **Readings.** They're accepted exactly when they meet the spacing limits, have some sound wood,
  and have no radius more than 4 times another. The report is made from them, with none dropped or
  changed.
- **Wounds.** There's no wall in a wound, from halfway to one neighbor to halfway to the other.
  Walls of the drilled thicknesses fill the rest of the way around, and never overlap. No wood is
  counted outside those walls' angles, to a billionth of a degree. Each wound's marked angle is in
  one of the open stretches that are found for the report.
- **Radii.** A wound's radius is raised exactly when it's below the even change between the nearest
  drillings, and just to that. Every other radius is used as it's written.
- **Directions.** Every tenth of a degree is tried, for both the sound wood and the solid outline.
  The "Section modulus" line begins with the sound wood's lowest modulus in those directions.
- **The weakest direction** is one of those that were found to tie. It has their lowest modulus,
  unless another has lost over 0.01 of a point more, and then it's the one that has lost the most.
  It's "any" exactly when all the moduli that the search for ties found are within 0.05%, and then
  it's the direction that has lost the most of all. Otherwise, each of those moduli that's in a tie
  is within 0.001% of the lowest of them.
- **The cautious section** has just the walls that its three rules give it. Each lies along a
  measured wall and is no thicker, and no wood is counted outside their angles.
- **Under the bark,** the trunk has your readings with the bark taken off, and no others. It's
  refused exactly when a radius is left with 0 or less, or those readings break the rule for
  readings above. Otherwise the report has its greatest loss, worked out as any file's is. Without a
  bark, no such loss is used.
- **The loss as measured** is the greatest in the directions that were tried. **The cautious loss**
  is the greater of that and the cautious section's loss. With a bark, each is the greater of the
  two trunks'.
- **The verdict** follows from those two losses and your limit, as above. It's never "under the
  limit" if the loss in a direction that was tried, or under the bark, reaches the limit. With a
  bark, it's never more reassuring than either trunk's own. The report has both losses and that
  verdict.
- **The first place to drill** is the thinnest thin gap, if there's a thin gap. The greatest of the
  other doubts that were found make it up to three places, in the order above. A doubt of 0.00 is
  never picked, so there may be fewer.

Checked at run time: every modulus is a positive, finite number, and no wood is placed past the
center. If either failed, the command would crash and give no figure.

Only tested, though the rules above rely on much of it:

- **Input:** reading the options and the whole file, finding where its lines end, and turning digits
  into a number.
- **Shape:** joining the radii into an outline, turning an angle into a position, how deep the wood
  lies, and that none of it is left out.
- **Figures:** the formulas for the area, the balance point, the modulus and the percentage lost,
  and their rounding. Also directions between the steps, each gap's doubt and middle, passing over
  narrow gaps, and taking the places to drill from under the bark.
- **Ties:** that the search misses no dip and no tie, and picking the tenths of a degree that stand
  for each tie. Also that the start doesn't change them, and the limit on rounding.
- **Output:** every figure and line that isn't named above, including "Strength lost", the direction
  as it's printed, where a wound starts and ends, "Drill next", the table and the sketch. Also the
  order of the lines, that `--bark` leaves the rest of them alone, and which radii and lines are
  named when a set of readings is refused.
- **Wording:** all of it, including that each verdict is printed with its own words.
- **The command:** that it writes the report out, gives the right exit code, and doesn't crash.

The tests include these:

- The figures are compared with textbook formulas for tubes, arcs, a half disk, an ellipse and an
  off-center cavity.
- Generated trunks are compared with a separate model made of polygons. They have 6 to 28 readings,
  walls as thin as a 2,000th of the radius, and wounds with and without a radius. Moduli have to
  agree to 0.01%, plus what a steep outline can bulge in a quarter of a degree. The printed loss,
  directions, axis, moduli, area, balance point and table are checked against that model too, as are
  the cautious section, its loss and each gap's doubt.
  Thick-walled trunks are also compared, to 5%, with a model that counts cells on a grid.
- On generated trunks, the loss under the bark is the greatest in the report on a file that has had
  the bark subtracted.
- On generated trunks, the outline never dips inside the even change between two drillings.
- Turning a trunk, changing the unit and reordering the lines move the loss, and the cautious loss,
  by at most 0.1 of a point.
- On generated trunks of three to six equal walls, where many directions tie, none of those has lost
  more than is reported.
- Trunks that are a millionth of a unit to either side of an allowance for ties are judged rightly,
  from any start.
- A sample file with each byte changed, added or lost is read as a separate, plain reader reads it.
- The examples on this page are run, and the report has to be as it's shown here.
