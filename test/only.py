#!/usr/bin/env python3
"""Checks --only on 50,000 mirrors, against rows that are cut from the whole field's report."""
import csv
import os
import random
import subprocess
import sys

sys.dont_write_bytecode = True
sys.path.insert(0, os.path.join(os.path.dirname(os.path.abspath(__file__)), "..", "demo"))
import plant

SUNS = [(97.3, 0.0), (118.2, 6.0), (205.5, 24.0)]


def run(*options):
    """Returns the header, the rows and the summary."""
    command = plant.command(os.environ["PROGRAM"], "--each-sun", "--blocking", *options)
    done = subprocess.run(command, check=True, capture_output=True, text=True)
    header, *rows = csv.reader(done.stdout.splitlines())
    return header, rows, done.stderr.splitlines()[-1]


def percent(part, whole):
    """Rounds a half up."""
    thousandths = (200_000 * part + whole) // (2 * whole)
    return f"{thousandths // 1000}.{thousandths % 1000:03}%"


def summary_of(count, header, rows):
    columns = map(header.index, ("samples", "shaded", "blocked"))
    samples, shaded, blocked = (sum(int(row[at]) for row in rows) for at in columns)
    return (
        f"{count:,} of 50,000 mirrors, 3 suns: {shaded} of {samples} points shaded"
        f" ({percent(shaded, samples)}), {blocked} blocked ({percent(blocked, samples)}),"
        f" {shaded + blocked} lost ({percent(shaded + blocked, samples)})"
    )


plant.write_suns(SUNS)
chooser = random.Random(1)
for layout in plant.spiral, plant.rings:
    mirrors = list(layout(50_000))
    plant.write_mirrors(mirrors)
    header, whole, _ = run()

    # Each of these counts gets tiles of another size.
    for count in 10, 3000, 9000, 50_000:
        ids = {mirror[0] for mirror in chooser.sample(mirrors, count)}
        rows = [row for row in whole if row[header.index("id")] in ids]
        assert len(rows) == count * len(SUNS)
        plant.write("few.csv", header, rows[::-1])
        assert run("--only", "few.csv") == (header, rows, summary_of(count, header, rows)), count
