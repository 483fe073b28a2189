#!/usr/bin/env python3
"""Checks that the warning about 50,000 mirrors is right, and comes while the run can be stopped."""
import os
import subprocess
import sys
import time
from math import dist, hypot

sys.dont_write_bytecode = True
sys.path.insert(0, os.path.join(os.path.dirname(os.path.abspath(__file__)), "..", "demo"))
import plant

COUNT, DIAGONAL = 50_000, hypot(plant.WIDTH, plant.HEIGHT)


def check(centers, count, first, partner):
    mirrors = [(f"m{index}", *center) for index, center in enumerate(centers)]
    plant.write_mirrors(mirrors)
    command = plant.command(os.environ["PROGRAM"])
    start = time.monotonic()
    with subprocess.Popen(command, stdout=subprocess.DEVNULL, stderr=subprocess.PIPE) as process:
        line = process.stderr.readline().decode()
        seconds = time.monotonic() - start
        process.kill()

    pair = f"m{first} and m{partner}"
    assert line == f"shadows: warning: {count:,} mirrors could collide, such as {pair}\n", line
    assert seconds < 2, seconds
    print(f"{seconds:.3f} s: {line}", end="")


def close_pairs(centers):
    """Sweeps from west to east."""
    order = sorted(range(len(centers)), key=lambda index: centers[index])
    for at, one in enumerate(order):
        for later in range(at + 1, len(order)):
            other = order[later]
            if centers[other][0] - centers[one][0] >= DIAGONAL:
                break
            if dist(centers[one], centers[other]) < DIAGONAL:
                yield min(one, other), max(one, other)


plant.write_suns(plant.suns(365))

rings = [mirror[1:] for mirror in plant.rings(COUNT)]
pairs = list(close_pairs(rings))
check(rings, len({index for pair in pairs for index in pair}), *min(pairs))

# A layout that's in kilometers by mistake.
check([(x / 1000, y / 1000, z / 1000) for _, x, y, z in plant.spiral(COUNT)], COUNT, 0, 1)

# Two heaps that are only just clear of each other, and of a lone mirror.
check([(0, 15.7, 6)] + [(0, 0, 6)] * (COUNT // 2) + [(15.7, 0, 6)] * (COUNT // 2), COUNT, 1, 2)

# A vertical stack is slow even before its first sun. Only its top is crowded.
stack = [(0, 300, 16 * step) for step in range(COUNT - 1)]
check(stack + [stack[-1]], 2, COUNT - 2, COUNT - 1)
