#!/usr/bin/env python3
"""Runs the built program on 50,000 mirrors, and checks some of them against all the others."""
import csv
import os
import random
import subprocess
import sys
from collections import Counter
from math import cos, inf, radians, sin, sqrt

sys.dont_write_bytecode = True
sys.path.insert(0, os.path.join(os.path.dirname(os.path.abspath(__file__)), "..", "demo"))
import plant
from plant import HEIGHT, TOWER, WIDTH

TOP = 3
BLOCKED = -1 - 2 * TOP  # The first column that --blocking adds, counted from the end.
SUNS = [(97.3, 0.0), (251.8, 0.7), (118.2, 6.0), (205.5, 24.0)]


def run(suns, *options, cores=None, summary=None):
    plant.write_suns(suns, is_weighted=len(suns[0]) == 3)
    command = plant.command(os.environ["PROGRAM"], *options)
    env = {**os.environ, "STET_CORES": cores} if cores else None
    done = subprocess.run(command, env=env, check=True, capture_output=True, text=True)
    assert summary in (None, done.stderr.splitlines()[-1]), done.stderr
    return list(csv.reader(done.stdout.splitlines()))[1:]


def dot(a, b):
    return a[0] * b[0] + a[1] * b[1] + a[2] * b[2]


def cross(a, b):
    return a[1] * b[2] - a[2] * b[1], a[2] * b[0] - a[0] * b[2], a[0] * b[1] - a[1] * b[0]


def plus(a, b, times=1):
    return a[0] + times * b[0], a[1] + times * b[1], a[2] + times * b[2]


def unit(a):
    return plus((0, 0, 0), a, 1 / sqrt(dot(a, a)))


def axes(center, ray):
    normal = unit(plus(ray, unit(plus(TOWER, center, -1))))
    level = unit(cross((0, 0, 1), normal))
    return normal, level, cross(normal, level)


def in_line(mirrors, receiver, ray, sunward):
    """No ray can join two mirrors whose centers are more than a diagonal apart, seen along it."""
    others = []
    for index, mirror in enumerate(mirrors):
        aside = cross(plus(mirror[1:], mirrors[receiver][1:], -1), ray)
        if index != receiver and dot(aside, aside) <= WIDTH**2 + HEIGHT**2:
            others.append((index, mirror[1:], *axes(mirror[1:], sunward)))
    return others


def hits(point, ray, others, end):
    found = []
    for index, other, normal, level, slope in others:
        offset = plus(point, other, -1)
        distance = -dot(offset, normal) / dot(ray, normal)
        hit = plus(offset, ray, distance)
        if abs(dot(hit, level)) <= WIDTH / 2 and abs(dot(hit, slope)) <= HEIGHT / 2:
            if 0 < distance < end:
                found.append((distance, index))
    return found


def blamed(found):
    nearest = min(found)[0]
    return min(index for distance, index in found if distance - nearest <= 1e-6)


def cells(mirrors, blame):
    row = [str(sum(blame.values()))]
    for index in sorted(blame, key=lambda index: (-blame[index], index))[:TOP]:
        row += [mirrors[index][0], str(blame[index])]
    return row + [""] * (1 + 2 * TOP - len(row))


def expected_row(mirrors, per_side, receiver, sun):
    """Returns the row's cells, and those that --blocking adds."""
    azimuth, elevation = map(radians, sun)
    ray = sin(azimuth) * cos(elevation), cos(azimuth) * cos(elevation), sin(elevation)
    center = mirrors[receiver][1:]
    aim = unit(plus(TOWER, center, -1))
    casters, blockers = in_line(mirrors, receiver, ray, ray), in_line(mirrors, receiver, aim, ray)

    _, own_level, own_slope = axes(center, ray)
    steps = [(step + 0.5) / per_side - 0.5 for step in range(per_side)]
    shaded, blocked = Counter(), Counter()
    for s in steps:
        for t in steps:
            point = plus(plus(center, own_level, s * WIDTH), own_slope, t * HEIGHT)
            if found := hits(point, ray, casters, inf):
                shaded[blamed(found)] += 1
            elif found := hits(point, aim, blockers, dot(plus(TOWER, point, -1), aim)):
                blocked[blamed(found)] += 1

    row = [mirrors[receiver][0], str(per_side**2), *cells(mirrors, shaded)]
    return row, cells(mirrors, blocked)


def check(mirrors, per_side, also=()):
    samples = "--samples", str(per_side)
    plant.write_mirrors(mirrors)
    count = len(mirrors)
    rows = run(SUNS, *samples, "--each-sun")
    assert len(rows) == count * len(SUNS)
    by_sun = [rows[at : at + count] for at in range(0, len(rows), count)]

    # Blocking changes no figure about shade, and no mirror loses more points than it has.
    longer = run(SUNS, *samples, "--each-sun", "--blocking")
    assert [row[:BLOCKED] for row in longer] == rows
    assert all(int(row[4]) + int(row[BLOCKED]) <= per_side**2 for row in longer)
    longer_by_sun = [longer[at : at + count] for at in range(0, len(rows), count)]

    chooser = random.Random(1)
    for sun, found, with_blocking in zip(SUNS, by_sun, longer_by_sun):
        receivers = [0, 1, count - 1, *also] + chooser.sample(range(count), 20)
        assert any(found[receiver][4] != "0" for receiver in receivers), "nothing was shaded"
        for receiver in receivers:
            expected, added = expected_row(mirrors, per_side, receiver, sun)
            assert found[receiver][2:] == expected, (sun, found[receiver], expected)
            assert with_blocking[receiver][BLOCKED:] == added, (sun, with_blocking[receiver], added)
    assert any(with_blocking[receiver][BLOCKED] != "0" for receiver in receivers), "none blocked"

    # Neither the order of the suns nor the number of cores changes a row.
    assert run(SUNS[::-1], *samples, "--each-sun", cores="1") == sum(by_sun[::-1], [])
    backward = run(SUNS[::-1], *samples, "--each-sun", "--blocking", cores="1")
    assert backward == sum(longer_by_sun[::-1], [])

    totals = [int(row[2]) for row in run(SUNS, *samples)]
    assert totals == [sum(int(found[mirror][4]) for found in by_sun) for mirror in range(count)]
    totals = [int(row[BLOCKED]) for row in run(SUNS, *samples, "--blocking")]
    assert totals == [sum(int(row[BLOCKED]) for row in longer[at::count]) for at in range(count)]

    weighted = [(*sun, weight) for sun, weight in zip(SUNS, (2, 0, 1, 7))]
    repeated = [sun[:2] for sun in weighted for _ in range(sun[2])]
    for options in samples, (*samples, "--blocking"):
        assert run(weighted, *options, "--weight", "dni") == run(repeated, *options)


check(list(plant.spiral(50_000)), 8)

# Where the rings first double, some mirrors are closer together than their diagonal.
check(list(plant.rings(50_000)), 16, also=range(910, 1120, 34))

# The summary's total outgrows 64 bits. These mirrors are far apart, which keeps the run short.
spread_out = [(id, 9 * x, 9 * y, z) for id, x, y, z in plant.spiral(50_000)]
plant.write_mirrors(spread_out)
total = f"50,000 mirrors, 4,000 suns: 0 of {2 * 10**19} points shaded (0.000%)"
rows = run([(180, 80, 100_000)] * 4000, "--samples", "1000", "--weight", "dni", summary=total)
assert {row[1] for row in rows} == {str(4 * 10**14)}
