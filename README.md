# Coincidences in a Triangle

A command that finds geometry problems for olympiad students. You describe a starting figure and the
constructions to allow. It builds thousands of points, lines and circles modulo a prime, tests every
point against every line and circle with SIMD, and repeats the promising hits on new random figures,
each with a new prime. It prints the survivors as unproved conjectures, simplest first.

    stet build -o tmp/coincidences
    tmp/coincidences figures/incircle.txt --min-steps 6 --top 4

The last of those four is a well-known lemma:

    Conjecture 4 (unproved): 6 steps, passed 8 fresh trials
      Take any points A, B, C.
      Let I be the incenter of A, B and C.
      Let m1 be the line through B and I.
      Let P1 be the foot of the perpendicular from A to m1.
      Let P2 be the midpoint of A and B.
      Let P3 be the midpoint of A and C.
      Let m2 be the line through P2 and P3.
      Then P1 lies on m2.

A conjecture has only the steps that it needs. If a hit still holds when one of its points is any
point on a line or circle, or any point at all, then that's how it's printed.

| Option | Meaning | Default |
|-|-|-|
| `--objects N` | how many objects to construct | 20,000 |
| `--trials N` | how many new figures a conjecture has to pass | 8 |
| `--min-steps N` | leave out conjectures with fewer steps | 4 |
| `--top N` | print only the first N | all |
| `--seed N` | repeat an earlier run's random choices | random |

Give `-` as the file to read standard input. A line of counts goes to standard error. The exit code is
1 for a mistake in the figure, 2 for a bad option or an unreadable file, and 3 if output was lost.

## Describing a figure

    points A B C          # free points
    k = circle A B C
    P = on k
    a = line B C
    D = foot P a
    allow line foot intersect midpoint

Below, P, Q and R are points, l and m are lines, and k and j are circles.

| Construction | What it makes |
|-|-|
| `midpoint P Q` | the midpoint |
| `reflect P Q`, `reflect P l` | the reflection of P in a point or a line |
| `foot P l` | the foot of the perpendicular from P to l |
| `intersect l m` | the point where two lines cross |
| `second P l k`, `second P j k` | the other point where two curves through P meet |
| `center k` | the center |
| `line P Q`, `perpendicular_bisector P Q` | those lines |
| `parallel P l`, `perpendicular P l` | those lines through P |
| `tangent P k` | the tangent at P, which has to be on k |
| `circle P Q R` | the circle through three points |
| `circle_around P Q` | the circle centered at P through Q |
| `diameter P Q` | the circle with diameter PQ |
| `point`, `on l`, `on k`, `on P Q` | any point, or any on a line, a circle or the line PQ |
| `incenter P Q R` | the incenter of three free points, at most once in a figure |

The last two rows are only for the starting figure, and can't follow `allow`. The search makes the
simplest objects first, so to reach deeper, allow fewer constructions or put more in the figure.

## Speed

On four cores with AVX-512, the sample figures take about 0.02 s by default, 0.6 s and 40 MB for
500,000 objects, and 3.5 s and 140 MB for two million. Four points with just `line` and `intersect`,
where nearly everything coincides, give 160,000 conjectures in 0.5 s and 50 MB. With only AVX2 it takes
about a third longer. `bench/time.sh tmp/main` times these loads.

- Nearly every line shares a point with many others, and nearly every circle shares two. Within such
  a pencil, one vector instruction tests a point against 512 curves. The rest go through a 16-bit
  sieve, so `perpendicular_bisector`, `diameter` and `circle_around` cost more to test.
- To generalize a hit, one pass of derivatives rules out most loosenings without trying them.
- Eight trials run side by side, one in each lane of a vector.

src/main.counts guides the optimizer, and bench/train.sh says how to take it again.

## What's proved and what's tested

The conjectures themselves are never proved. One thing is proved of the search:
- A hit is only passed on as promising if its line or circle isn't among the steps that define its
  point, however far back. That those steps were copied correctly from the search, and that they're
  then stored and printed unchanged, is only tested.

These are stated as claims in the code, but are only tested:
- Each finding passed all of the trials, and the trials drop nothing that passes them all.
- No finding's line or circle is used to define its point.
- Findings with fewer steps come first.

The rest is only tested too:
- The SIMD search gives exactly the hits of a plain version, including on awkward numbers.
- Growing the figure, generalizing, merging repeats and wording give what the plain versions in
  src/plain_*.tests do, on generated figures. The trials agree with figures that are drawn plainly.
- Constructions are right, degenerate ones are discarded, and no simpler object is skipped.
- What's printed is labeled as unproved, is in order, has no unused step and is true in the real plane.
  test/real_plane.py reads thousands of printed conjectures and redraws each with 150-digit decimals.
