#!/usr/bin/env python3
"""Checks that a year of either 50,000-mirror demo takes at most 15 s with --blocking, and that
following ten of its mirrors with --each-sun takes at most 1 s.

usage: python3 year.py PROGRAM

It needs four idle cores, and a program from `stet build`. A development build takes over a minute.
"""
import os
import random
import subprocess
import sys
import tempfile
import time

sys.dont_write_bytecode = True
sys.path.insert(0, os.path.join(os.path.dirname(os.path.abspath(__file__)), "..", "demo"))
import plant

command = plant.command(os.path.abspath(sys.argv[1]), "--blocking")


def timed(name, rows, *options):
    start = time.monotonic()
    done = subprocess.run([*command, *options], check=True, capture_output=True, text=True)
    seconds = time.monotonic() - start
    print(f"{name}, {seconds:.1f} s: {done.stderr.splitlines()[-1]}")
    assert len(done.stdout.splitlines()) == 1 + rows
    return seconds


with tempfile.TemporaryDirectory() as folder:
    os.chdir(folder)
    plant.write_suns(plant.suns(365))
    for layout in plant.spiral, plant.rings:
        plant.write_mirrors(layout(50_000))
        for few in range(10), range(49_990, 50_000), random.Random(1).sample(range(50_000), 10):
            plant.write("few.csv", ("id",), [(f"m{index + 1}",) for index in few])
            assert timed(layout.__name__, 10 * 4378, "--each-sun", "--only", "few.csv") <= 1
        assert timed(layout.__name__, 50_000) <= 15
