#!/usr/bin/env python3
"""Runs every choice of up to three constructions, on several figures, at the default size. It also adds
`circle` to each choice, since that has a step to try for every three points.

With so few, a search can be narrow and very deep. It still has to answer in seconds, and to make as
many objects as were asked for, unless it comes to an end after a few.
"""
import concurrent.futures
import itertools
import os
import re
import subprocess

OBJECTS = 20_000
CONSTRUCTIONS = """
midpoint reflect foot intersect second center line parallel perpendicular perpendicular_bisector
tangent circle circle_around diameter
""".split()
STARTS = [
    "points A B",
    "points A B C\nl = line A B\nm = line A C",
    "points A B C\na = line B C\nb = line C A\nc = line A B\nk = circle A B C",
    "points A B C\nk = circle A B C\nO = center k\nM = midpoint A B",
    "points A B C D\nl = line A B\nm = line C D\nk = circle A B C",
    "points A B C D\nj = circle A B C\nk = circle A B D",
]


def check(start, allowed):
    figure = f"{start}\nallow {' '.join(allowed)}"
    command = [os.environ["PROGRAM"], "-", "--objects", str(OBJECTS), "--seed", "1", "--top", "1"]
    try:
        run = subprocess.run(command, input=figure, capture_output=True, text=True, timeout=30, check=True)
    except subprocess.SubprocessError as error:
        raise SystemExit(f"{error}:\n{figure}")

    given = len(start.splitlines()[0].split()[1:]) + start.count("=")
    made = sum(map(int, re.findall(r"(?:points|lines|circles): (\d+)", run.stderr))) - given
    assert made == OBJECTS or made < 1000, f"it made {made} objects:\n{figure}"


choices = [allowed for count in [1, 2, 3] for allowed in itertools.combinations(CONSTRUCTIONS, count)]
choices += [allowed + ("circle",) for allowed in choices if len(allowed) == 3 and "circle" not in allowed]
with concurrent.futures.ThreadPoolExecutor(3) as pool:
    list(pool.map(lambda case: check(*case), itertools.product(STARTS, choices)))
