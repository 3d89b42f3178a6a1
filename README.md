# Coincidences in a Triangle

This command helps a coach find fresh geometry problems for olympiad students. You describe a starting
figure and the constructions to allow. It constructs thousands of points, lines and circles, and looks for
points that happen to lie on those lines and circles. It prints what it finds as conjectures, simplest
first, for the students to prove.

## A first run

The file figures/incircle.txt holds this figure:

    # A triangle with its circumcircle, and the points where its incircle touches the sides.
    points A B C
    a = line B C
    b = line C A
    c = line A B
    Γ = circle A B C
    I = incenter A B C
    D = foot I a
    E = foot I b
    F = foot I c
    ω = circle D E F
    allow line intersect midpoint foot circle second tangent

From the top of the project, build the program, and ask for the two simplest conjectures that have at
least six steps:

    stet build -o tmp/coincidences
    tmp/coincidences figures/incircle.txt --seed 1 --min-steps 6 --top 2

It prints this, with the last line on standard error:

    Conjecture 1 (unproved): 6 steps, passed 8 fresh trials
      Take any points A, B, C.
      Let I be the incenter of A, B and C.
      Let k1 be the circle through A, B and I.
      Let m1 be the tangent at A to k1.
      Let Γ be the circle through A, B and C.
      Let P1 be the point other than A where m1 meets Γ.
      Let m2 be the tangent at B to k1.
      Then P1 lies on m2.

    Conjecture 2 (unproved): 6 steps, passed 8 fresh trials
      Take any points A, B, C.
      Let I be the incenter of A, B and C.
      Let c be the line through A and B.
      Let F be the foot of the perpendicular from I to c.
      Let P1 be the midpoint of C and F.
      Let P2 be the midpoint of A and B.
      Let m1 be the line through I and P2.
      Then P1 lies on m1.
    points: 7320, lines: 4961, circles: 7731, hits: 51115, tried again: 1281, survived: 1281, known: 0, restated: 28, printed: 2, seed: 1

## What a run does

1. It draws your figure at random, and adds points, lines and circles to it, which are all called
   *objects*. It works modulo a large prime, so nothing is ever rounded.
2. It tests every point against every line and circle, many at once. A point that lies on one of those
   curves is a *hit*.
3. It puts each hit in its *general form*. If the hit still holds when one of its points is any point on
   one of its curves, or any point at all, then that's how it's stated, and its curves are loosened in the
   same way. Only the steps that it then needs are kept, and free points aren't counted as steps.
4. It drops the obvious ones, such as a point that lies on a curve that was used to define it, and those
   that only repeat another in different labels. The rest go through *trials*, each of which draws a new
   random figure with a new prime. A conjecture that holds in every trial is a *survivor*.
5. It prints the survivors, but leaves out the problems that you already have, and any that only restate
   an earlier one.

The line on standard error has these counts:

| Count | What it says |
|-|-|
| `points`, `lines`, `circles` | how many objects of each kind were tested, including those of your figure |
| `hits` | how many hits there were, including the obvious ones |
| `tried again` | how many different general forms went to trial |
| `survived` | how many of those passed every trial |
| `known` | how many survivors were left out because they're in a file that you gave with `--known` |
| `restated` | how many others were left out because they're the same problem as an earlier survivor |
| `printed` | how many of the rest were printed, after `--min-steps` and `--top` |
| `seed` | the number to give `--seed` to repeat this run |

## Options

| Option | Meaning | Default |
|-|-|-|
| `--objects N` | how many objects to construct, up to 10,000,000 | 20,000 |
| `--trials N` | how many new figures a conjecture has to pass, up to 100,000 | 8 |
| `--min-steps N` | leave out conjectures with fewer steps | 4 |
| `--top N` | print only the first N | all |
| `--seed N` | repeat an earlier run's random choices | random |
| `--known FILE` | leave out the problems in FILE, which may be given several times | none |
| `--using NAME` | print only conjectures that have the object NAME, which may be given several times | none |

Give `-` as the file to read standard input. The exit code is 1 for a mistake in the figure or a known file,
2 for a bad option or an unreadable file, 3 if output was lost, and 102 if memory ran out.

## Describing a figure

    points A B C          # free points
    k = circle A B C
    P = on k
    a = line B C
    D = foot P a
    allow line foot intersect midpoint

A figure with no points is a mistake. Here and in a known file, a line ends at a line feed, a carriage
return, or a carriage return and a line feed together.

Below, P, Q and R are points, l and m are lines, and k and j are circles.

| Construction | What it makes |
|-|-|
| `midpoint P Q` | the midpoint |
| `reflect P Q`, `reflect P l` | the reflection of P in a point or a line |
| `foot P l` | the foot of the perpendicular from P to l |
| `intersect l m` | the point where two lines cross |
| `second P l k`, `second P j k` | the other point where two curves through P meet |
| `center k` | the center |
| `line P Q`, `perpendicular_bisector P Q` | those lines |
| `parallel P l`, `perpendicular P l` | those lines through P |
| `tangent P k` | the tangent at P, which has to be on k |
| `circle P Q R` | the circle through three points |
| `circle_around P Q` | the circle centered at P through Q |
| `diameter P Q` | the circle with diameter PQ |
| `point`, `on l`, `on k`, `on P Q` | any point, or any on a line, a circle or the line PQ |
| `incenter P Q R` | the incenter of three free points, at most once in a figure |

The last two rows are only for the starting figure, and can't follow `allow`. The search makes the
simplest objects first, so to reach deeper, allow fewer constructions or put more in the figure.

## Asking for problems about an object

    tmp/coincidences figures/incircle.txt --using D --using Γ

NAME is any point, line or circle of the starting figure, and capitals matter. A name that the figure
doesn't define is a bad option. A conjecture is printed only if it has every object that you name, in its
"Take" line or in a "Let" line of its own. That goes by the general form, so a hit on the incenter I that
holds for any point doesn't have I.

This can find more than searching the output does. If the search finds a problem both with D and without it,
then `--using D` shows it in the labels and wording that have D.

The same objects are constructed as without `--using`, and the other options apply to what's left. On
standard error, `tried again` and the counts after it cover only the conjectures that have the objects.

## Leaving out the problems that you have

    tmp/coincidences figures/triangle.txt --top 100 >> camp.txt
    tmp/coincidences figures/incircle.txt --known camp.txt

A survivor is left out as *known* if it's the same problem as one in a known file, or else as *restated*
if it's the same problem as an earlier survivor, printed or not. Standard error counts all of each.
`--min-steps` and `--top` apply to what's left.

A conjecture says that its point lies on its curve. It also says that:
- three points are collinear, if its curve is "the line through Q and R";
- four points are concyclic, if its curve is "the circle through Q, R and S";
- three lines are concurrent, if its point is "the intersection of l and m" and its curve is a line.

Two conjectures are the same problem if they say one of these four things about objects that are
constructed alike. The steps that those objects need have to match one to one, apart from names and any
order that makes no difference. **Nothing else counts.** A special case and its general form are different
problems, so knowing a lemma for the incenter doesn't hide the same lemma for any point.

A known file holds conjectures in the program's own wording, saved or typed by hand. Each goes from a
"Take any points" line to a "Then" line, and has its own names. Lines that begin with "Conjecture", blank
lines, spaces around a line, `#` comments and steps that the conclusion doesn't need are ignored. But a
"Conjecture" line with "Take any points" in it, outside a comment, is a mistake, as when pasting has joined
the lines.

Each conjecture has to pass the run's trials, so that a typing slip is reported, with its file and line.
It's also a mistake if its curve's own "Let" line has its point as an input, or its point's own "Let" line
has its curve. Any other true conjecture is accepted, however obvious, even if its curve was used further
back. So **a slip that leaves such a conjecture isn't reported,** and the problem that you meant is shown
again.

## Limits to keep in mind

- **`--using` doesn't try the figure's symmetries.** It only chooses among the hits that the search finds.
  The search may reach a lemma with F and not its mirror image with D, and then `--using D` doesn't show it.
- **Some true theorems are hidden.** A point is never reported on a curve that was used to define it, and
  that reaches all the way back through its construction. So the orthocenter's reflection in a side isn't
  reported on the circumcircle k if it was built from `center k`. The rule goes by the general form, so a
  hit is also dropped if only that form breaks it.
- **One fact can be printed as several problems,** if its objects can be constructed in several ways. For
  figures/incircle.txt with `--seed 1`, seven of the first 13 conjectures (1, 2 and 9 to 13) say that two
  right angles on one segment give four concyclic points. Knowing one of them doesn't hide the others.
- **The seed can now and then change which true conjectures are found, and their order.** So when you cite
  a conjecture by its number, give the seed too.

## Speed

On four cores with AVX-512, the sample figures take about 0.02 s by default, 0.6 s and 40 MB for
500,000 objects, and 3.5 s and 140 MB for two million. Four points with just `line` and `intersect`,
where nearly everything coincides, give 160,000 conjectures in 0.5 s and 55 MB. With only AVX2 it takes
about a third longer. `bench/time.sh tmp/main` times these loads. Giving those 160,000 as a known file,
of 235 MB, adds about 1.2 s and 35 MB.

- Nearly every line shares a point with many others, and nearly every circle shares two. Within such
  a group, one vector instruction tests a point against 512 curves. The rest go through a 16-bit
  sieve, so `perpendicular_bisector`, `diameter` and `circle_around` cost more to test.
- In a *narrow search*, such as `parallel` and `second` with one circle, few steps make anything new, so it
  tries nearly every pair of objects. That takes about 3 s by default, and the time grows with the square of
  `--objects`. With two equal circles, its conjectures can have thousands of steps. Then it can take twice
  as long, and about 500 MB, which grows with the square too.
- To generalize a hit, one pass of derivatives rules out most ways to loosen it without trying them. In a
  long hit, what touches each object is looked up among the search's hits.
- Eight trials run side by side, one in each lane of a vector.

src/main.counts guides the optimizer, and bench/train.sh says how to take it again.

## What's proved and what's tested

The conjectures themselves are never proved. What follows is about the program. "Proved" means that
`stet prove` shows it for every input, and "only tested" means that `stet test --scripts` tries examples. The
proofs hold for any run that finishes, and don't show that a run won't crash or run out of memory. The
lemmas are in src/proofs.

**Constructions**
- Proved: in the figure that's searched and in each trial's, every object is what its construction
  means, and no step is degenerate. A construction that may follow `allow` is only judged degenerate if
  it really is. The meanings are in src/definitions.stet, which shares no formula with the code that
  draws.
- The proof is modulo a prime, where an incenter can't be told from an excenter. That conjectures are
  true in the real plane is only tested: test/real_plane.py reads thousands of printed ones and redraws
  each with 150-digit decimals.
- Only tested: that the search starts from the figure that you wrote, and that it adds as many objects
  as you asked for, all different, made by allowed constructions and simplest first (up to the limit in
  NOTES.md).
- Checked on every call: the search only uses constructions that may follow `allow`.

**The search**
- Proved: the fast search finds exactly the hits that a plain test of each pair finds, once each. It keeps
  all but those that it judges immediate, such as the midpoint of A and B lying on the line AB.
- Only tested: which hits are judged immediate, and the order of the hits.

**From hits to conjectures**
- Proved: no printed conjecture's line or circle is used to define its point, however far back, or is
  drawn through that point. The proof goes by the listed steps. So the rule is only tested for a curve
  that has two names, or none, as in "any point on the line through A and B".
- Proved: a conjecture has each step that its point and its curve are built from, after that step's
  inputs, and no other step.
- Proved: the general form of each hit that's kept goes to trial, unless it's judged obvious, lacks an
  object that `--using` names, or differs only in its labels and order from one that does go.
- Only tested: that the general form is right, and that it's only judged obvious if it breaks the first
  rule above or adding vectors settles it. A mistake in either could lose a good problem. It's also only
  tested that every repeat is noticed.
- Checked on every call: generalizing only puts a point on a curve, or a curve through a point.

**Chosen objects**
- Proved: every printed conjecture has each object that `--using` names, and the search is asked for no
  others. A conjecture that lacks one never goes to trial, so no problem is left out as a repeat or a
  restatement of it.
- Only tested: that an object of yours keeps its name for just as long as it's defined as you defined it.
  Both proofs rely on that. test/using.sh looks for the names in 25,000 printed conjectures.
- Nothing says that every problem about the object is found, as the limits above explain.

**Trials**
- Proved: each printed conjecture holds on the figure of every trial, and there are as many trials as
  `--trials` asks for. The trials drop no conjecture that holds on them all. Eight trials side by side
  give the same answer as one at a time.
- A trial whose first figure is degenerate draws others, and fails if it gives up. That it doesn't give
  up too soon is only tested. Nothing is proved about how random or how different the trials are.

**Known and restated problems**
- Proved: a survivor is only left out as known if it's the same problem as a conjecture that was read from
  a known file, and as restated if it's the same problem as an earlier survivor.
- Proved: each known conjecture that's used has passed the run's trials, and neither its point nor its
  curve is in the other's "Let" line. No printed conjecture breaks that rule. That every other true one is
  accepted, and so any saved run, is only tested.
- Only tested: that every known or restated problem is noticed, and that one that's both counts as known.
  So are reading a known file and reporting its mistakes, and that a saved `--top N` leaves exactly the
  rest, which test/known.sh tries with 160,000 conjectures.
- Only tested: which of a construction's inputs can swap places, as a midpoint's can. Every proof that
  compares two conjectures relies on that list.

**What's printed**
- Proved: of the conjectures that pass and aren't left out as above, just those that `--min-steps` and
  `--top` ask for are printed, with fewer steps first and then fewer free points.
- Proved: each is printed with all the steps that went to trial, under a heading with its number,
  "(unproved)" and its count of steps. Nothing else goes to standard output, apart from `--help`.
- The text is written in batches, and those two proofs are about what's in the batches. That each batch
  reaches standard output just once, and in order, is only tested.
- Only tested: the phrase for each construction, the words "passed 8 fresh trials", and that names are
  spelled right and no two objects share one. So are the messages, the exit codes and all the counts on
  standard error.

The tests also compare growing the figure, the search, generalizing, merging repeats, the trials, telling
the same problem and the wording with plain versions, on generated figures. Since a plain version can
share a mistake, others check the results directly: that no point could be any freer, that none is built
on its own curve, and that shuffling a conjecture makes no difference. That line endings make none, and
that joined lines and a figure with no points are refused, is only tested. test/few_constructions.py,
test/narrow.sh and test/long_hits.py time the narrow searches, and test/readme.py runs the first example
above.
