#!/usr/bin/env python3
"""Runs the built program on 50,000 mirrors, and checks some of them against all the others."""
import csv
import os
import random
import subprocess
import sys
from collections import Counter
from math import cos, radians, sin, sqrt

sys.dont_write_bytecode = True
sys.path.insert(0, os.path.join(os.path.dirname(os.path.abspath(__file__)), "..", "demo"))
import plant

TOWER, WIDTH, HEIGHT, TOP = (0, 0, 250), 12, 10, 3
SUNS = [(97.3, 0.0), (251.8, 0.7), (118.2, 6.0), (205.5, 24.0)]


def run(suns, *options, cores=None, summary=None):
    plant.write("suns.csv", ("azimuth", "elevation", "dni")[: len(suns[0])], suns)
    command = [os.environ["PROGRAM"], "mirrors.csv", "suns.csv", "--tower", "0,0,250"]
    command += ["--width", str(WIDTH), "--height", str(HEIGHT), *options]
    env = {**os.environ, "STET_CORES": cores} if cores else None
    done = subprocess.run(command, env=env, check=True, capture_output=True, text=True)
    assert summary in (None, done.stderr.splitlines()[-1]), done.stderr
    return list(csv.reader(done.stdout.splitlines()))[1:]


def dot(a, b):
    return a[0] * b[0] + a[1] * b[1] + a[2] * b[2]


def cross(a, b):
    return a[1] * b[2] - a[2] * b[1], a[2] * b[0] - a[0] * b[2], a[0] * b[1] - a[1] * b[0]


def plus(a, b, times=1):
    return a[0] + times * b[0], a[1] + times * b[1], a[2] + times * b[2]


def unit(a):
    return plus((0, 0, 0), a, 1 / sqrt(dot(a, a)))


def axes(center, ray):
    normal = unit(plus(ray, unit(plus(TOWER, center, -1))))
    level = unit(cross((0, 0, 1), normal))
    return normal, level, cross(normal, level)


def expected_row(mirrors, per_side, receiver, sun):
    azimuth, elevation = map(radians, sun)
    ray = sin(azimuth) * cos(elevation), cos(azimuth) * cos(elevation), sin(elevation)
    center = mirrors[receiver][1:]

    # No ray can join two mirrors whose centers are more than a diagonal apart, seen along it.
    casters = []
    for index, mirror in enumerate(mirrors):
        aside = cross(plus(mirror[1:], center, -1), ray)
        if index != receiver and dot(aside, aside) <= WIDTH**2 + HEIGHT**2:
            casters.append((index, mirror[1:], *axes(mirror[1:], ray)))

    _, own_level, own_slope = axes(center, ray)
    steps = [(step + 0.5) / per_side - 0.5 for step in range(per_side)]
    blame = Counter()
    for s in steps:
        for t in steps:
            point = plus(plus(center, own_level, s * WIDTH), own_slope, t * HEIGHT)
            hits = []
            for index, other, normal, level, slope in casters:
                offset = plus(point, other, -1)
                distance = -dot(offset, normal) / dot(ray, normal)
                hit = plus(offset, ray, distance)
                if abs(dot(hit, level)) <= WIDTH / 2 and abs(dot(hit, slope)) <= HEIGHT / 2:
                    if distance > 0:
                        hits.append((distance, index))
            if hits:
                blame[min(hits)[1]] += 1

    row = [mirrors[receiver][0], str(per_side**2), str(sum(blame.values()))]
    for index in sorted(blame, key=lambda index: (-blame[index], index))[:TOP]:
        row += [mirrors[index][0], str(blame[index])]
    return row + [""] * (3 + 2 * TOP - len(row))


def check(mirrors, per_side, also=()):
    samples = "--samples", str(per_side)
    plant.write("mirrors.csv", ("id", "x", "y", "z"), mirrors)
    count = len(mirrors)
    rows = run(SUNS, *samples, "--each-sun")
    assert len(rows) == count * len(SUNS)
    by_sun = [rows[at : at + count] for at in range(0, len(rows), count)]

    chooser = random.Random(1)
    for sun, found in zip(SUNS, by_sun):
        receivers = [0, 1, count - 1, *also] + chooser.sample(range(count), 20)
        assert any(found[receiver][4] != "0" for receiver in receivers), "nothing was shaded"
        for receiver in receivers:
            expected = expected_row(mirrors, per_side, receiver, sun)
            assert found[receiver][2:] == expected, (sun, found[receiver], expected)

    # Neither the order of the suns nor the number of cores changes a row.
    assert run(SUNS[::-1], *samples, "--each-sun", cores="1") == sum(by_sun[::-1], [])

    totals = [int(row[2]) for row in run(SUNS, *samples)]
    assert totals == [sum(int(found[mirror][4]) for found in by_sun) for mirror in range(count)]

    weighted = [(*sun, weight) for sun, weight in zip(SUNS, (2, 0, 1, 7))]
    repeated = [sun[:2] for sun in weighted for _ in range(sun[2])]
    assert run(weighted, *samples, "--weight", "dni") == run(repeated, *samples)


check(list(plant.spiral(50_000)), 8)

# Where the rings first double, some mirrors are closer together than their diagonal.
check(list(plant.rings(50_000)), 16, also=range(910, 1120, 34))

# The summary's total outgrows 64 bits. These mirrors are far apart, which keeps the run short.
spread_out = [(id, 9 * x, 9 * y, z) for id, x, y, z in plant.spiral(50_000)]
plant.write("mirrors.csv", ("id", "x", "y", "z"), spread_out)
total = f"50,000 mirrors, 4,000 suns: 0 of {2 * 10**19} points shaded (0.000%)"
rows = run([(180, 80, 100_000)] * 4000, "--samples", "1000", "--weight", "dni", summary=total)
assert {row[1] for row in rows} == {str(4 * 10**14)}
