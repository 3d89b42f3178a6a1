# Notes

## Open questions about the spec
None.

## Rules that must always hold
1. The fast search finds exactly the points on lines and circles that a plain test of each pair finds.
2. I'm never told that a point lies on something that was used to define it.
3. Nothing is built on a degenerate construction, such as the crossing of parallel lines.
4. Every conjecture that I'm shown has passed all of its trials on new random figures.
5. Every conjecture is labeled as unproved.
6. The simplest conjectures come first.
7. A conjecture lists every step that it needs, and no other.
8. I'm never shown a problem that's in my known files, or the same problem twice.
9. A survivor is counted as known or restated only if it really is that same problem.
10. If I save a run's `--top N` and repeat the run without `--top`, adding that file as known, I get
    exactly the rest.
11. With `--using`, every conjecture that I'm shown has all the objects that I named.
12. No problem about those objects is lost because it can also be put without them.
13. A figure or known file means the same whichever of the three line endings it has.
14. Whatever a run prints is accepted as a known file.

## Other rules
- "Used to define it" reaches all the way back: a point isn't reported on a line or circle that appears
  anywhere in its construction. So the orthocenter's reflection in a side isn't reported on the
  circumcircle k if it was built from `center k`. It goes by the general form, so a hit is also dropped if
  only that breaks the rule.
- A curve isn't reported for passing through a point that it was drawn through. It may be for a point
  from further back in its construction, as in "XY passes through A".
- A foot uses only the point and the line that it's given. So "the foot from A to l lies on the
  perpendicular from A to l" is a conjecture, as is "a midpoint lies on the perpendicular bisector".
- A hit isn't reported if its point is the midpoint or reflection of, or any point collinear with, two
  points that are on the same line.
- Nor is one whose only constructions are midpoints, reflections in points, lines, parallels and free
  choices on lines, since adding vectors settles it.
- "Any point on the line through A and B" uses that line, though it has no name. So nothing that's built
  from the point is reported on that line, however the line is made.
- A conjecture is printed in its general form, so it can have more free points than the coach's figure.
  An object keeps the coach's name only if it's still defined as the coach defined it.
- Conjectures that differ only in their labels are one survivor, so they aren't counted as restated.
- `--using` chooses among the hits that the search finds, and doesn't relabel one to give it an object.
  If several labelings or wordings have all the objects, the first is printed, as usual.
- Being the same problem doesn't pass along a chain. If X and Y share their collinear points, and Y and Z
  their concurrent lines, then knowing X makes Y known but not Z. Z is restated if Y comes before it.
- A starting figure is refused if one of its steps is always degenerate, or if two of its names are
  always the same object. A step that would only give back its input, such as the foot from a point
  that's on the line, counts as degenerate.
- Objects are added in order of cost: 1 for a line or circle through points, 2 for a crossing and 3 for
  any other step, plus the costs of its inputs. Past a cost of 100, which only a narrow search reaches,
  they're added a generation at a time: all that can be made from the objects so far.
- The seed may now and then change which true conjectures are found, and their order.
- A trial whose random figure is degenerate by chance draws another. One that can't be drawn fails.
- Free points aren't counted as steps. Among conjectures with as many steps, those with fewer free
  points come first.
- A known file's lines are worded exactly as they're printed, with single spaces and the final period.
  Free points go in the "Take" line, and a line comes before the circle that it "meets".
- A "Take" line that comes before the last conjecture's "Then" leaves that conjecture unfinished.
- A known conjecture may have two names for one object. A step that it doesn't need may be degenerate, but
  still has to follow the rules for names, kinds and incenters.
- A known conjecture that's false or degenerate is reported as that, even if its point is in its curve's
  "Let" line, as a circle's center is, or its curve in its point's.
- Only a known file has headings. In a figure, `Conjecture` is a name like any other.
- A line of a known file that isn't UTF-8 is a mistake, even in a comment.
- Only the first mistake is reported. The figure is checked first, even for a degenerate step or two names
  for one object. Then comes each `--using` name in turn, and then each known file.
