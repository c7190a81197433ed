# Tree Decay Section Reporter

`trunk` is a command for an arborist who has drilled a decayed tree at several angles. It rebuilds
the hollow trunk's cross-section from those drillings, finds the direction in which it's weakest in
bending, and says how much strength it has lost there against the same outline if solid.

The figure is about the section's shape alone. It says nothing of wind load, the wood's quality, or
a thin wall's buckling or splitting, so **it isn't a verdict that a tree is safe.**

## Running it

From this folder, build the program, and give it a file of readings, such as the oak that's here:

    stet build
    tmp/main examples/oak.txt

The report begins like this, and goes on to a table of directions and a sketch of the section.

    Strength lost      56.1% in the weakest direction
    Weakest direction  bending toward 116.6° or 296.6°
    Bending axis       26.6° or 206.6°, through the balance point
    Section modulus    24322, against 55436 if solid
    Greatest loss      56.5%, bending toward 106.6° or 286.6°

    Readings           10, with a radius of 39 to 44
    Open wounds        120.0° to 140.0°
    Radius raised      at 130.0°
    Sound wood         48.6% of the area
    Balance point      10.57 from the center, toward 281.9°

The first line is the main answer. The section modulus is the measure of bending strength, and the
balance point is the centroid of the sound wood. On a trunk that isn't round, a direction other than
the weakest may have lost a greater share, and then that's shown as "Greatest loss".

The command exits with 0 for a report, 1 if the measurements are refused, 2 for a wrong command line
or a file that can't be read, and 3 if the report couldn't be written. Give `-` in place of the file
to read standard input.

## Writing the file

Each line has an angle in degrees clockwise from north, the outer radius, and the thickness of sound
wood or the word `open`. Use any one unit of length, and spaces or commas between the fields. Lines
can be in any order, one header may stand anywhere, and `#` starts a comment.

    angle  radius  thickness
    0      41      14
    60     43      8
    120    39      open    # a wound, whose radius may be left out
    180    42      13
    240    44      44      # sound all the way to the center
    300    42      24

Readings must be at most 60° apart all the way around, so it takes at least six, and radii at most
120° apart. The largest radius may be at most 4 times the smallest, as they're written. A wound's
radius counts for both limits. A file is also refused if it has an impossible number, wood that's
thicker than its radius, two readings at one angle, no sound wood, or a second header.

Two mistakes can't be noticed, and **either can give a reassuring figure:**

- A file may hold two trees under one header, or under none. If they share no angle, they're taken
  for one trunk, so give each tree a file of its own.
- A number may be wrong but still possible, such as a radius of 34 for 43, or a thickness of 14 for
  1.4. Check the sketch against the tree.

## Judging a trunk against your limit

The program assumes that the wood changes evenly between drillings, and **that flatters an
off-center cavity:** one that has really lost 54% can give 46% from six drillings. Give a limit, and
the report adds a cautious loss, a verdict and where to drill next.

- `--limit PERCENT` is from 0.1 to 100, in whole tenths. The limit is your own choice as the
  arborist. The program doesn't suggest one.
- `--tolerance LENGTH` is how much a thickness may have been overread, in the file's unit: 0 to
  1,000,000, rounded to six places. It's 0 if left out, and needs `--limit`.

With `--limit 60 --tolerance 0.5`, the oak's report has this after its first paragraph:

    Limit              60%, with a tolerance of 0.5
    Cautious loss      69.9%, against 56.5% as measured
    Verdict            undecided
    Drill next         at 175.0°, 222.5°, 20.0°

The loss "as measured" is the greatest in any direction, so it can be above the first line's. The
cautious loss takes each gap between readings to be as bad as its worse end. **The cautious loss is
no guarantee,** since a thinner spot can hide between two drillings.

The verdict compares the losses as they're printed. Each verdict exits with 0, and none means that a
tree is safe.

- It's `at or over the limit` if the loss as measured reaches your limit.
- It's `under the limit` if the cautious loss is below your limit.
- It's `undecided` otherwise.

The figures are taken at whole tenths of a degree, so starting your angles somewhere else can move a
loss's last digit. That can tip a verdict that's just at the limit.

### Where to drill next

If the verdict is undecided, "Drill next" lists the middles of up to three gaps, with none twice:

- First comes the thinnest of the thin gaps, if there is one. A gap is thin if it's at least 20°
  wide, and each end has wood, isn't sound to the center, and is strictly thinner than the next
  reading beyond that end. A wound counts as 0. The thinnest is the one whose two thicknesses add up
  to the least. **A thinner spot can still hide,** in that gap or in another.
- The other gaps follow, most doubt first. A gap's doubt is its wood as measured, less its wood in
  the cautious section with no tolerance, as a percentage of the whole solid area, to two places.
  Those under 2° wide or with a doubt of 0.00 are passed over.

Equal gaps go by their middles, clockwise from north. With no gap to list, the line says
`no gap stands out`.

### The cautious loss

The cautious loss comes from a second cross-section, the cautious section, which has the same
outline. Three rules give its wood in each gap between neighboring readings:

- If either is a wound, the whole gap has no wood.
- If both are sound to the center, the gap stays solid, whatever the tolerance.
- Otherwise the wall has the thinner of the two thicknesses, less the tolerance, all the way across.
  If that's 0 or less, the gap adds no area, but its outer face still counts when finding the
  farthest wood, since a skin of that wall may be left.

The cautious loss is that section's greatest, about its own balance point and against the same solid
outline, or the loss as measured if that's greater. With no wood left it's 100.0%. When much of the
trunk is open, thinning can still lower the figure slightly, so a greater tolerance can too.

## Allowing for bark

Bark carries no load. If your radii and your drill's depths both start at the outside of it, give
its thickness as `--bark LENGTH`, in the file's unit: 0 to 1,000,000, rounded to six places. **It's
only for numbers that include the bark.** If yours start at the wood, it would come off twice.

With `--bark 2`, the oak's first paragraph ends with this, ahead of any caution:

    Under the bark     greatest loss 66.3%, with 2 taken off

That length comes off every written radius, a wound's too, and off every thickness. A drilling
that's left with 0 or less is an open wound. From there it's worked out as a file with those numbers
would be, against its own smaller outline if solid, and the line gives its greatest loss in any
direction.

With `--limit` as well, both losses are also worked out for the trunk under the bark, with the same
tolerance, and the report shows the greater of each. So the verdict is never more reassuring than
without `--bark`, or than if you'd subtracted the bark by hand. "Drill next" goes by the trunk under
the bark, even if it's the trunk as written that's undecided. The other figures, the table and the
sketch are from your readings as written.

If the file is accepted but the trunk under the bark would be refused, such as for having no sound
wood or a radius of 0 or less, it exits with 1 and no report, and the reason says "under the bark".

## How the figure is worked out

- Between drillings, the radius and the thickness change evenly with the angle. Everything behind
  the sound wood counts as hollow, as far as the center.
- A wound has no wood, and reaches halfway to the drilling on each side. To pin down its width, mark
  it `open` just inside each edge and drill just outside.
- A wound's radius may have been measured to its sunken face, which would hide some of the loss. So
  if it's below the even change between the nearest sound drillings on either side, it's raised to
  that, for every figure and the sketch. A wound with no radius follows the radii on either side, as
  raised. The report lists the raised ones, but gives the range of radii as they were written.
- Strength is the section modulus: the second moment of area about an axis through the wood's
  balance point, divided by the distance to the farthest wood on either side.
- The weakest direction is the one with the lowest modulus, to a tenth of a degree.

### When directions are equally weak

Directions are equally weak if their moduli are within 0.001%, and the one that has lost the most is
then named. It gives the loss and the "if solid" figure, but the modulus that's shown is always the
lowest of all. If all directions are within 0.05%, the report says that the weakest is "any".

Both allowances are judged between the tenths of a degree too, so they don't depend on where your
angles start. Only a trunk within the arithmetic's own rounding of an allowance may go either way.
That limit is a billionth of the modulus (0.0000001%). It can be more on a mere sliver, or where the
outline narrows so steeply beside a wound that the wood ends at the center.

## What's proved, and what's only tested

A proof covers every input, while a test covers only those that it tries. The proofs cover which
readings are accepted, where there's wood, and how a direction and a verdict are chosen. **That the
figures themselves are right is only tested.**

### What's proved

These hold for any run that doesn't crash:

- Every line that isn't blank, a comment or the header gives a reading with the numbers that were
  written, or the file is refused. A line is refused exactly when it isn't a possible reading, or is
  a second header.
- Readings are accepted exactly when they meet the spacing limits, have some sound wood, and have no
  radius more than 4 times another. The report is made from them, with none dropped or changed.
- No wood is counted in a wound, from halfway to one neighbor to halfway to the other, to within a
  billionth of a degree. The rest of the way around is given the thicknesses that you drilled, and
  no stretch is given twice. Each wound's marked angle is in one of the open stretches that are
  found for the report.
- A wound's radius is raised exactly when it's below the even change between the nearest drillings,
  and just to that. Every other radius is used as it's written.
- Every tenth of a degree is tried, for both the sound wood and the solid outline. The "Section
  modulus" line begins with the sound wood's lowest modulus in those directions.
- To compare directions, the program works out a second set of moduli, between the tenths too. The
  weakest direction is "any" exactly when all of those are within 0.05%, and the loss is then the
  greatest in any direction that was tried.
- Otherwise, wherever directions are taken to be equally weak, each modulus of that second set is
  within 0.001% of its lowest.
- Of the tenths of a degree that stand for those directions, the one with the lowest modulus is
  named, unless another has lost over 0.01 of a point more. Then it's the one that has lost the
  most.
- Each gap of the cautious section is given just the thickness that its three rules say. That's
  never more than was measured, and no wood is counted in a gap beside a wound.
- The trunk under the bark has your readings with the bark taken off, and no others. It's refused
  exactly when a radius is left with 0 or less, or those readings would be refused in a file.
  Otherwise the report has its greatest loss, worked out as any file's is. Without a bark, no such
  loss is used.
- The loss as measured is the greatest in the directions that were tried. The cautious loss is the
  greater of that and the cautious section's loss. With a bark, each is the greater of the two
  trunks'.
- The verdict follows from those two losses and your limit, as above. It's never "under the limit"
  if the loss in a direction that was tried, or under the bark, reaches the limit. With a bark, it's
  never more reassuring than either trunk's own. The report has both losses and that verdict.
- The first place to drill is the thinnest thin gap, if there's a thin gap. The greatest of the
  other doubts that were found make it up to three places, in the order above. A doubt of 0.00 is
  never picked, so there may be fewer.

Two more rules are checked on every run: every modulus is a positive, finite number, and no wood is
placed past the center. If either failed, the command would crash and give no figure.

### What's only tested

The rules above rely on much of this:

- Reading the options and the whole file is only tested, as are finding where its lines end and
  turning digits into a number.
- So is the section's shape: joining the radii into an outline, turning an angle into a position,
  how deep the wood lies, and that none of it is left out.
- So are the formulas for the area, the balance point, the modulus and the percentage lost, their
  rounding, and the directions between those that were tried.
- It's only tested that no equally weak direction is missed, and that the right tenths of a degree
  stand for those that were found. The same goes for the limit on rounding, and for getting the same
  ones from any start.
- For "Drill next", working out each gap's doubt and middle is only tested, as are passing over
  narrow gaps and going by the trunk under the bark.
- Every figure and line that isn't named above is only tested as it's printed. That includes
  "Strength lost", the direction, where a wound starts and ends, "Drill next", the table and the
  sketch. It also includes the order of the lines, that `--bark` leaves the rest of them alone, and
  which radii and lines are named when a set of readings is refused.
- All the wording is only tested, including that each verdict is printed with its own words.
- It's only tested that the command writes the report out, gives the right exit code, and doesn't
  crash.

`stet prove` checks the proofs, and `stet test --scripts` runs the tests, which include these:

- The figures are compared with textbook formulas for tubes, arcs, a half disk, an ellipse and an
  off-center cavity.
- Generated trunks are compared with a separate model made of polygons. They have 6 to 28 readings,
  wood as thin as a 2,000th of the radius, and wounds with and without a radius. Moduli have to
  agree to 0.01%, plus what a steep outline can bulge in a quarter of a degree. The printed loss,
  directions, axis, moduli, area, balance point and table are checked against that model too, as are
  the cautious section, its loss and each gap's doubt.
- Trunks with thick wood are also compared, to 5%, with a model that counts cells on a grid.
- On generated trunks, the loss under the bark is the greatest in the report on a file that has had
  the bark subtracted.
- On generated trunks, the outline never dips inside the even change between two drillings.
- Turning a trunk, changing the unit and reordering the lines move the loss, and the cautious loss,
  by at most 0.1 of a point.
- On generated trunks of three to six equal pieces of wood, where many directions are equally weak,
  none of those has lost more than is reported.
- Trunks that are a millionth of a unit to either side of the 0.001% or the 0.05% are judged
  rightly, from any start.
- A sample file with each byte changed, added or lost is read as a separate, plain reader reads it.
- The examples on this page are run, and the report has to be as it's shown here.
