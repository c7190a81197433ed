# Tree Decay Section Reporter

`trunk` rebuilds a hollow trunk's cross-section from an arborist's drillings, finds the direction in
which it's weakest in bending, and says how much strength it has lost there against the same outline
if solid.

    stet build
    tmp/main examples/oak.txt

The report begins like this, and goes on to a table of directions and a sketch of the section.

    Strength lost      56.1% in the weakest direction
    Weakest direction  bending toward 111.7° or 291.7°
    Bending axis       21.7° or 201.7°, through the balance point
    Section modulus    24307, against 55408 if solid
    Greatest loss      56.3%, bending toward 106.3° or 286.3°

    Readings           10, with a radius of 39 to 44
    Open wounds        120.0° to 140.0°
    Sound wood         48.7% of the area
    Balance point      10.59 from the center, toward 281.9°

It exits with 0 for a report, 1 if the measurements are refused, 2 for a wrong command line or a
file that can't be read, and 3 if the report couldn't be written. `-` reads standard input.

## The file

Each line has an angle in degrees clockwise from north, the outer radius, and the thickness of sound
wood or the word `open`. Use any one unit of length, and spaces or commas between the fields. Lines
can be in any order, the header is optional, and `#` starts a comment.

    angle  radius  thickness
    0      41      14
    60     43      8
    120    39      open    # a wound, whose radius may be left out
    180    42      13
    240    44      44      # sound all the way to the center
    300    42      24

Readings must be at most 60° apart all the way around, so it takes at least six, and radii at most
120° apart. A file is also refused if it has an impossible number, wood that's thicker than its
radius, two readings at one angle, or no sound wood.

## How the figure is worked out

- Between drillings, the radius and the thickness change evenly with the angle. Everything behind
  the sound wood counts as hollow, as far as the center.
- A wound has no wood, and reaches halfway to the drilling on each side. To pin down its width, mark
  it `open` just inside each edge and drill just outside.
- Strength is the section modulus: the second moment of area about an axis through the wood's
  balance point, divided by the distance to the farthest wood on either side.
- The weakest direction has the lowest modulus, to a tenth of a degree. On a trunk that isn't round,
  another direction may have lost a greater share, and then that's shown as "Greatest loss".

The figure is about the section's shape alone. It says nothing of wind load, the wood's quality, or
a thin wall's buckling or splitting, so it isn't a verdict that a tree is safe.

## What's proved, and what's tested

Proved:

- Once the numbers on a line are read, a thickness below 0 or above the radius is refused, 0 is a
  wound, and any other is kept as it is.
- A set of readings is accepted exactly when it meets the spacing limits and has some sound wood,
  and accepting it drops or changes no reading.
- No stretch of wall crosses or touches an angle that was marked as a wound, and each drilling
  starts a stretch of its measured thickness.
- Every tenth of a degree is tried, and none has a lower computed modulus than the one that's picked
  as the weakest.

Only tested: reading the text, the outline, turning the walls into a balance point and moduli, the
greatest loss, the report and the sketch. The figures are compared with textbook formulas for tubes,
arcs, a half disk, an ellipse and an off-center cavity, and on generated trunks with a separate
model that counts cells on a grid. Tests also show that turning the trunk, changing the unit or
reordering the lines leaves the loss the same.
