#!/usr/bin/env python3
"""Times searches whose hits have thousands of steps, at the default size.

Chords in a few fixed directions go around a circle without end. With a second circle, or a third
direction, they keep meeting earlier ones. Generalizing those hits has to take time in step with their
length. This goes by CPU time, since other scripts run beside it.
"""
import itertools
import os
import resource
import subprocess

CPU_SECONDS = 60
START = "points A B C\nj = circle_around A B\nl = line A B\nm = line A C\n"
EXTRAS = [
    "k = circle_around B A",
    "D = reflect A B\nk = circle_around D B",
    "k = circle_around B A\ni = diameter A B",
    "D = reflect C l\nn = line A D",
]


def limit_time():
    resource.setrlimit(resource.RLIMIT_CPU, (CPU_SECONDS, CPU_SECONDS))


for extra, chord in itertools.product(EXTRAS, ["parallel", "perpendicular"]):
    figure = f"{START}{extra}\nallow second {chord}"
    command = [os.environ["PROGRAM"], "-", "--seed", "1", "--top", "1"]
    run = subprocess.run(command, input=figure, capture_output=True, text=True, preexec_fn=limit_time)
    if run.returncode != 0:
        raise SystemExit(f"it failed, or took over {CPU_SECONDS} s of CPU time:\n{figure}\n{run.stderr}")
