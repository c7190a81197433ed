# Reviews

## 2027-01-06, after `--bark`

**No bug found.** These were tried on the built program:

- 2,500 random files against a model written for this review: refusals, losses, the weakest
  direction and the cautious loss. Each accepted one was also turned and rescaled, and its `--bark`
  was compared with subtracting by hand.
- 2,000 mirrored trunks, full of ties, at four starting angles. And 2,000 files at the limits:
  radii of 0.000001 and 1,000,000, gaps of 0.01° and 60°, and slivers of wood. None crashed.
- 36,000 readings with `--bark` and `--limit`, and a million lines: about a second each.
- Odd, missing and repeated option values; other line endings, a byte-order mark and UTF-16; a file
  cut short, doubled or reached through a link; the report piped back in; and a full or closed
  output.

### For the owner to decide

Each of these follows the tickets, README.md or NOTES.md, but could leave a dangerous tree standing.

1. **A greater tolerance can give a more reassuring verdict.** Take `0 30 1`, with `30 30` at 60°,
   120°, 180°, 240° and 300°, and `--limit 65`. The cautious loss is 65.5% with no tolerance and
   69.8% with 0.5, both "undecided". With `--tolerance 1` it's 63.2% and "under the limit". A thin
   wall counts as the farthest wood until the tolerance takes all of it. No page warns of this.
   Should the cautious loss be the worst for any overreading up to the tolerance?
2. **`--bark` can say "under the limit" where subtracting by hand doesn't,** since the cautious
   section keeps its bark. The oak with `--bark 2 --limit 70` has a cautious loss of 67.5%, "under
   the limit". Subtracted by hand it has 76.8%, "undecided". README.md's advice to add the bark to
   the tolerance doesn't always make up for it. Take `0 24 2`, `60 38 38`, `120 27 27`, `180 28 26`,
   `240 28 28` and `300 38 38`. With `--bark 2 --tolerance 2 --limit 65` that gives 61.0%, "under
   the limit", and by hand 71.6%, "undecided". Should the trunk under the bark be the one judged?
3. **A loss under the bark that's past the limit is only "undecided".** A tube of radius 30 and wall
   6 with `--bark 3 --limit 50` shows 62.4% under the bark, "undecided" and "no gap stands out". By
   hand it's "at or over the limit". This is the open question in NOTES.md.

The gaps that the owner has already accepted still give reassuring figures with no warning:

- The oak's 56.1% is 50.9% if its wound's angle is `#N/A`, and 38.9% with a thickness of 40 for 4.5.
- A shell of radius 30 and wall 3 has lost 65.6%. With a solid tree's lines between its angles, and
  no second header, it gives 13.1%.
