# Notes

## Open questions about the spec
None.

## Rules that must always hold
1. The fast search finds exactly the points on lines and circles that a plain test of each pair finds.
2. I'm never told that a point lies on something that was used to define it.
3. Nothing is built on a degenerate construction, such as the crossing of parallel lines.
4. Every conjecture that I'm shown has passed all of its trials on new random figures.
5. Every conjecture is labeled as unproved.
6. The simplest conjectures come first.
7. A conjecture lists every step that it needs, and no other.
8. I'm never shown a problem that's in my known files, or the same problem twice.
9. A survivor is counted as known or restated only if it really is that same problem.
10. If I save a run's `--top N` and repeat the run without `--top`, adding that file as known, I get
    exactly the rest.
11. With `--using`, every conjecture that I'm shown has all the objects that I named.
12. No problem about those objects is lost because it can also be put without them.
13. A figure or known file means the same whichever of the three line endings it has.
14. Whatever a run prints is accepted as a known file.

## Other rules
- "Used to define it" covers the line in "any point on the line through A and B", however that line is made.
  It also covers a curve that's drawn through the point, but not one that only has the point further back,
  as in "XY passes through A". A step uses just its own inputs, so "a midpoint lies on the perpendicular
  bisector" is a conjecture.
- A hit isn't reported if adding vectors settles it. Either its point is the midpoint or reflection of,
  or any point collinear with, two points on the same line, or its only constructions are midpoints,
  reflections in points, lines, parallels and free choices on lines.
- An object keeps the coach's name only if it's still defined as the coach defined it.
- Conjectures that differ only in their labels are one survivor, so they aren't counted as restated. The
  first is printed, or with `--using` the first that has all the objects.
- Being the same problem doesn't pass along a chain. If X and Y share their collinear points, and Y and Z
  their concurrent lines, then knowing X makes Y known but not Z. Z is restated if Y comes before it.
- A starting figure is refused if one of its steps is always degenerate, or if two of its names are
  always the same object. A step that would only give back its input, such as the foot from a point
  that's on the line, counts as degenerate.
- Objects are added in order of cost: 1 for a line or circle through points, 2 for a crossing and 3 for
  any other step, plus the costs of its inputs. Past a cost of 100, which only a narrow search reaches,
  they're added a generation at a time: all that can be made from the objects so far.
- A known file is UTF-8, even in its comments. Its lines are worded exactly as they're printed, with single
  spaces and the final period. Free points go in the "Take" line, and a line comes before the circle that
  it "meets". A "Take" line that comes before the last conjecture's "Then" leaves that one unfinished.
- A known conjecture may have two names for one object. A step that it doesn't need may be degenerate, but
  still has to follow the rules for names, kinds and incenters.
- Only the first mistake is reported. The figure is checked first, even for a degenerate step or two names
  for one object. Then comes each `--using` name in turn, and then each known file. A known conjecture is
  checked for being false or degenerate before it's checked for repeating a "Let" line.
