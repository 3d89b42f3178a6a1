#!/usr/bin/env python3
"""Reads the printed conjectures as a student would, and checks them in the real plane.

It shares nothing with the program: it uses 150-digit decimals and true lengths, with no primes.
"""
import decimal
import os
import pathlib
import random
import re
import subprocess

decimal.getcontext().prec = 150
TINY = decimal.Decimal("1e-80")
FIGURES = pathlib.Path(__file__).resolve().parent.parent / "figures"
EVERY_CONSTRUCTION = """
points A B C
a = line B C
k = circle A B C
I = incenter A B C
D = on a
E = on A B
P = on k
allow midpoint reflect foot intersect second center line parallel perpendicular
allow perpendicular_bisector tangent circle circle_around diameter
"""


# A point is (x, y). A line is ("line", point, direction), and a circle ("circle", center, radius).
def add(p, q, scale=1): return (p[0] + scale * q[0], p[1] + scale * q[1])
def sub(p, q): return add(p, q, -1)
def dot(u, v): return u[0] * v[0] + u[1] * v[1]
def turn(u): return (-u[1], u[0])
def distance(p, q): return dot(sub(p, q), sub(p, q)).sqrt()
def number(): return decimal.Decimal(random.uniform(-1, 1))


def nonzero(value):
    assert abs(value) > TINY, "a step is degenerate"
    return value


def unit(u): return add((0, 0), u, 1 / nonzero(dot(u, u).sqrt()))
def line(p, direction): return ("line", p, unit(direction))
def join(p, q): return line(p, sub(q, p))
def around(center, p): return ("circle", center, nonzero(distance(center, p)))
def midpoint(p, q): return add(p, sub(q, p), decimal.Decimal("0.5"))
def bisector(p, q): return line(midpoint(p, q), turn(sub(q, p)))
def foot(p, l): return add(l[1], l[2], dot(sub(p, l[1]), l[2]))
def reflect(p, mirror): return add(mirror, sub(mirror, p))
def cross(l, m): return add(l[1], l[2], dot(sub(m[1], l[1]), turn(m[2])) / nonzero(dot(l[2], turn(m[2]))))


def lies_on(p, curve):
    gap = distance(p, foot(p, curve)) if curve[0] == "line" else distance(p, curve[1]) - curve[2]
    return abs(gap) < TINY


def any_point_on(curve):
    if curve[0] == "line":
        return add(curve[1], curve[2], number())
    return add(curve[1], unit((number(), number())), curve[2])


def incenter(a, b, c):
    def angle_bisector(p, q, r): return line(p, add(unit(sub(q, p)), unit(sub(r, p))))
    return cross(angle_bisector(a, b, c), angle_bisector(b, c, a))


def second(p, curve, circle):
    assert lies_on(p, curve) and lies_on(p, circle), "the first point isn't on both curves"
    chord = curve if curve[0] == "line" else line(p, turn(sub(curve[1], circle[1])))
    return reflect(p, foot(circle[1], chord))


def tangent(p, circle):
    assert lies_on(p, circle), "the point isn't on the circle"
    return line(p, turn(sub(p, circle[1])))


PHRASES = {
    "any point on _": any_point_on,
    "any point on the line through _ and _": lambda p, q: any_point_on(join(p, q)),
    "the incenter of _, _ and _": incenter,
    "the midpoint of _ and _": midpoint,
    "the reflection of _ in the point _": reflect,
    "the reflection of _ in the line _": lambda p, l: reflect(p, foot(p, l)),
    "the foot of the perpendicular from _ to _": foot,
    "the intersection of _ and _": cross,
    "the point other than _ where _ meets _": second,
    "the center of _": lambda circle: circle[1],
    "the line through _ and _": join,
    "the line through _ parallel to _": lambda p, l: line(p, l[2]),
    "the line through _ perpendicular to _": lambda p, l: line(p, turn(l[2])),
    "the perpendicular bisector of _ and _": bisector,
    "the tangent at _ to _": tangent,
    "the circle through _, _ and _": lambda p, q, r: around(cross(bisector(p, q), bisector(q, r)), p),
    "the circle centered at _ through _": around,
    "the circle whose diameter joins _ and _": lambda p, q: around(midpoint(p, q), p),
}
PATTERNS = {phrase: re.compile(phrase.replace("_", r"(\w+)")) for phrase in PHRASES}
unused_phrases = set(PHRASES)


def check(conjecture):
    """Returns how many steps it has."""
    heading, take, *steps, conclusion = [text.strip() for text in conjecture.splitlines()]
    assert re.fullmatch(rf"Conjecture \d+ \(unproved\): {len(steps)} steps, passed 8 fresh trials", heading)
    objects = {name: (number(), number()) for name in re.fullmatch(r"Take any points (.*)\.", take)[1].split(", ")}
    uses = {name: {name} for name in objects}
    inputs_of = {}
    for step in steps:
        name, words = re.fullmatch(r"Let (\w+) be (.*)\.", step).groups()
        [(phrase, inputs)] = [(p, m.groups()) for p in PHRASES if (m := PATTERNS[p].fullmatch(words))]
        unused_phrases.discard(phrase)
        assert name not in objects, "a name is used twice"
        made = PHRASES[phrase](*(objects[each] for each in inputs))
        if len(made) == 2:
            assert all(distance(made, p) > TINY for p in objects.values() if len(p) == 2), "two points coincide"
        objects[name] = made
        inputs_of[name] = inputs
        uses[name] = {name}.union(*(uses[each] for each in inputs))

    point, curve = re.fullmatch(r"Then (\w+) lies on (\w+)\.", conclusion).groups()
    assert lies_on(objects[point], objects[curve]), "it's false"
    assert curve not in uses[point], "the curve was used to define the point"
    assert point not in inputs_of[curve], "the curve was drawn through the point"
    assert uses[point] | uses[curve] == set(objects), "a step isn't needed"
    return len(steps)


random.seed(1)
for figure in [path.read_text("utf-8") for path in sorted(FIGURES.iterdir())] + [EVERY_CONSTRUCTION]:
    command = [os.environ["PROGRAM"], "-", "--seed", "1", "--min-steps", "0"]
    output = subprocess.run(command, input=figure, stdout=subprocess.PIPE, encoding="utf-8", check=True).stdout
    step_counts = []
    for conjecture in output.split("\n\n"):
        try:
            step_counts.append(check(conjecture))
        except AssertionError as error:
            raise SystemExit(f"{error}:\n{conjecture}")
    assert len(step_counts) > 100 and step_counts == sorted(step_counts)

assert not unused_phrases, f"no conjecture used {unused_phrases}"
