# Reviews

## 2027-01-07, at 6867a00

One bug, which is a slow run. I saw no wrong conjecture.

### Bug: minutes at the default size, if `circle` is allowed and every point falls on one line

    points A B
    allow perpendicular_bisector perpendicular intersect circle

- **Input:** that figure, with `--seed 1` and no other option.
- **Right answer:** no conjectures, in seconds. No circle can be drawn, and without `circle` the run gives
  the same output and counts in 2 s. README.md says that a narrow search takes about 3 s by default, and
  that its time grows with the square of `--objects`.
- **What it did:** it was silent for 174 s on four cores, and then gave that answer. It took 4 s with
  `--objects 5000` and 24 s with 10,000. A third point on the line, `P = reflect B A`, made no difference
  (170 s).

### For the owner to decide

1. **`--using D` can miss a lemma that the same search prints with F.** For figures/incircle.txt with
   `--seed 1`, 663 conjectures have F, and 51 of those problems aren't shown by `--using D`. Many come back
   with their point built another way, but Conjecture 108 (9 steps) and at least 10 others don't. It turns
   up with `--objects 100000`. NOTES.md allows this, since hits aren't relabeled, but README.md's "A lemma
   that's otherwise printed with F for D" reads as a promise. Should `--using` try the figure's symmetries?
2. **A whole file can be ignored without a word.** If a saved run's lines end in a lone carriage return, or
   were joined by pasting, it's one line that begins with "Conjecture". As a known file it gives `known: 0`
   and exit code 0, so the coach is shown problems that they have. figures/incircle.txt with those endings
   is one comment, and gives `points: 0`. Should either be a mistake?
3. **"Used to define it" hides real theorems,** as NOTES.md says. With `k = circle A B C`, `O = center k`,
   `a = line B C`, `Q = reflect O a`, `N = midpoint A Q`, `H = reflect O N` and `R = reflect H a`, R isn't
   reported on k. It is if O is where two bisectors cross. An earlier ticket kept this reading.
4. **A deep search depends a little on the seed.** For figures/incircle.txt with `--objects 500000`, seed 4
   prints 34,751 conjectures and seed 5 prints one more. Other seeds put a few equally simple ones in another
   order. So to cite a conjecture by its number, keep the seed.
5. **Two options have no limit or warning.** `--trials 9999999999999` runs out of memory, and exits with 102.
   The figure above, with `M = midpoint A B` and without `circle`, takes 54 s at `--objects 100000`.

### What I tried

- About 25,000 random figures with up to 1,500 objects, against a model in Python that uses
  test/real_plane.py's geometry. No problem was printed twice, no name was put on a changed object, and
  `--known` left out just what it should. `--using` always had its objects, and lost nothing that the plain
  run prints with them. The conjectures that I sampled were true in the real plane and not circular, and no
  point in them could be freer.
- `--using` with each name of the incircle, altitudes and quadrilateral figures, and with bad names.
- For time and panics at the default size: about 50,000 random figures, and every choice of up to four
  constructions on ten small figures. That found only the bug above.
- Eight million objects, 100,000 trials, 100,000 free points, a chain of 5,000 steps, a name of 100,000
  letters, and names such as `be`, `lies`, `Conjecture` and `P1`.
- Known files that were cut short, linked, piped, in UTF-16, from Windows, or added to by the run that read
  them, and 4,000 with one name replaced at random. None that was false got through.
- Empty figures, a full disk and a closed standard output.
