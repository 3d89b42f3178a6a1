# Reviews

## 2027-01-07, at 6867a00

One bug, which is a slow run. I saw no wrong conjecture.

### Bug: minutes at the default size, if `circle` is allowed and every point falls on one line

    points A B
    allow perpendicular_bisector perpendicular intersect circle

- **Input:** that figure, with `--seed 1` and no other option.
- **Right answer:** no conjectures, in seconds. No circle can be drawn, and without `circle` the run gives
  the same output and counts in 2 s. README.md says that a narrow search takes about 3 s by default, and
  that its time grows with the square of `--objects`.
- **What it did:** it was silent for 174 s on four cores, and then gave that answer. It took 4 s with
  `--objects 5000` and 24 s with 10,000. A third point on the line, `P = reflect B A`, made no difference
  (170 s).

### For the owner to decide

1. **`--using D` can miss a lemma that the same search prints with F.** For figures/incircle.txt with
   `--seed 1`, 663 conjectures have F, and 51 of those problems aren't shown by `--using D`. Many come back
   with their point built another way, but Conjecture 108 (9 steps) and at least 10 others don't. It turns
   up with `--objects 100000`. NOTES.md allows this, since hits aren't relabeled, but README.md's "A lemma
   that's otherwise printed with F for D" reads as a promise. Should `--using` try the figure's symmetries?
2. **A whole file can be ignored without a word.** If a saved run's lines end in a lone carriage return, or
   were joined by pasting, it's one line that begins with "Conjecture". As a known file it gives `known: 0`
   and exit code 0, so the coach is shown problems that they have. figures/incircle.txt with those endings
   is one comment, and gives `points: 0`. Should either be a mistake?
3. **"Used to define it" hides real theorems,** as NOTES.md says. With `k = circle A B C`, `O = center k`,
   `a = line B C`, `Q = reflect O a`, `N = midpoint A Q`, `H = reflect O N` and `R = reflect H a`, R isn't
   reported on k. It is if O is where two bisectors cross. An earlier ticket kept this reading.
4. **A deep search depends a little on the seed.** For figures/incircle.txt with `--objects 500000`, seed 4
   prints 34,751 conjectures and seed 5 prints one more. Other seeds put a few equally simple ones in another
   order. So to cite a conjecture by its number, keep the seed.
5. **Two options have no limit or warning.** `--trials 9999999999999` runs out of memory, and exits with 102.
   The figure above, with `M = midpoint A B` and without `circle`, takes 54 s at `--objects 100000`.

### What I tried

- About 25,000 random figures with up to 1,500 objects, against a model in Python that uses
  test/real_plane.py's geometry. No problem was printed twice, no name was put on a changed object, and
  `--known` left out just what it should. `--using` always had its objects, and lost nothing that the plain
  run prints with them. The conjectures that I sampled were true in the real plane and not circular, and no
  point in them could be freer.
- `--using` with each name of the incircle, altitudes and quadrilateral figures, and with bad names.
- For time and panics at the default size: about 50,000 random figures, and every choice of up to four
  constructions on ten small figures. That found only the bug above.
- Eight million objects, 100,000 trials, 100,000 free points, a chain of 5,000 steps, a name of 100,000
  letters, and names such as `be`, `lies`, `Conjecture` and `P1`.
- Known files that were cut short, linked, piped, in UTF-16, from Windows, or added to by the run that read
  them, and 4,000 with one name replaced at random. None that was false got through.
- Empty figures, a full disk and a closed standard output.

## 2027-01-07, a second review, at 82f11df

One new bug, which is another slow run. I saw no wrong conjecture. The code hasn't changed since the review
above, so its findings still stand.

### Bug: minutes at the default size for two equal circles, even with `--top 3`

    points A B C
    j = circle_around A B
    k = circle_around B A
    l = line A B
    m = line A C
    allow perpendicular second

- **Input:** that figure, with `--seed 1 --top 3`.
- **Right answer:** three conjectures of at most 8 steps, in seconds. `--objects 1000` prints the same three
  in 0.07 s, and without k the default size takes 5 s. README.md says that a narrow search takes about 3 s by
  default, and that its time grows with the square of `--objects`.
- **What it did:** it took 226 s on four cores to print them. It took 0.7 s with 2,500 objects, 4.3 s with
  5,000 and 30 s with 10,000, so the time grows with nearly the cube. Without `--top` it's as slow, and prints
  1.3 GB: 5,456 conjectures, of up to 8,180 steps.
- This isn't the bug above, since `circle` isn't allowed and the points aren't on one line. Other figures
  with two equal circles, and with `parallel` for `perpendicular`, took up to 3.4 s at just 2,500 objects.

### For the owner to decide

1. **Generalizing can hide a hit whose curve wasn't used to define its point.** In a triangle with sides a, b
   and c, take `D = foot A a`, `F = foot C c`, `k = circle A C D` and `R = reflect F b`. R lies on k, and a
   known file that says so is accepted, but it isn't printed, even with `--min-steps 0`. It holds for any F on
   k, and that form breaks the rule. The cases that I read were easy corollaries. Should they be printed as
   they were found?
2. **One fact can fill the top of the list.** For figures/incircle.txt with `--seed 1`, Conjectures 1, 2 and
   9 to 13 all say that two right angles on one segment give four concyclic points. Conjecture 11 is just
   Conjecture 1 with a longer way to choose a free point. Knowing 1 hides none of the other six. README.md
   allows this ("Nothing else counts"), but a coach would call them one problem.
3. **A typing slip that leaves a known conjecture true by definition isn't reported.** Save that Conjecture 1,
   and change "Then P2" to "Then P3", a point that k1 was drawn through. The run gives `known: 0` and exit
   code 0, and shows the problem again. NOTES.md allows an obvious one. Should this kind be a mistake?
4. **The seed can matter at the default size too,** though it did in only 14 of 20,000 runs. For
   figures/triangle.txt, seed 1517 prints 2,406 conjectures and not 2,404. For bench/altitudes.txt, seed 1660
   loses one.

### What I tried

- A model in Python with a 61-bit prime, which grows the figure for itself. On 3,000 random figures with up
  to 2,000 objects, it gave the same counts of points, lines, circles and hits.
- 13,000 random figures of up to 60 steps, at the default size. The model found 112,000 sampled conjectures,
  with each run's longest among them, true and not circular. In those of up to 90 objects, no point could be
  freer. Giving a run's first N conjectures as known always left exactly the rest.
- Lost theorems: two dozen classical ones, such as Pascal's, Miquel's and Simson's, were all printed. I also
  ran 19,000 hits of the sample figures, each as a figure of its own. Those that I read of the ones that gave
  nothing were settled by adding vectors, or were as in the first item above.
- Time: 48,000 narrow searches at 2,500 objects, which found the bug, and every choice of up to three
  constructions on eight figures at 100,000. There, only narrow searches reached my limit of 25 s.
- One to four cores, 1 to 17 trials, and running under Valgrind, which all gave the same conjectures.
- Pipes that don't block, a figure sent a byte at a time, a limit on file size, a closed standard error,
  3,000 known files, odd file names, extreme numbers for options, and names in other scripts.
