"""Times builds of the program on a comparison of two layouts, and checks that their reports agree.

usage: python3 timing.py [--runs N] [--unusual] [--blocking] PROGRAM...

It prints the best time of N runs, and the most memory, which GNU time measures. With --unusual, it
runs loads that are unlike a real plant. With --blocking, every run gets that option.
"""
import argparse
import hashlib
import os
import subprocess
import sys
import tempfile
import time

sys.dont_write_bytecode = True
import plant

EACH_SUN = ["--each-sun", "--samples", "16"]


def comparison():
    for layout in plant.spiral, plant.rings:
        yield f"{layout.__name__}, year", layout(50_000), plant.suns(365), []
        yield f"{layout.__name__}, each sun", layout(50_000), plant.suns(12), EACH_SUN


def unusual():
    def spiral_times(factor):
        return [(id, x * factor, y * factor, z) for id, x, y, z in plant.spiral(50_000)]

    steep = [(id, x, y, (z - 6) * 40) for id, x, y, z in plant.spiral(50_000)]
    line = [(f"m{step}", 0, 100 + 20 * step, 6) for step in range(20_000)]
    heap = [(f"m{step}", step % 7, 300 + step % 11, 6 + step % 5) for step in range(3_000)]
    yield "tiny", plant.spiral(6), [(130, 10)], []
    yield "small, many suns", plant.spiral(200), plant.suns(365), ["--each-sun"]
    yield "colliding", spiral_times(0.45), plant.suns(12), []
    yield "scattered", spiral_times(20_000), plant.suns(12), []
    yield "steep", steep, plant.suns(12), []
    yield "line toward the sun", line, [(180, 0)], []
    yield "one heap", heap, plant.suns(1), []
    yield "100 by 100 samples", plant.spiral(5_000), plant.suns(2), ["--samples", "100"]
    yield "top 1000", plant.spiral(5_000), plant.suns(1), ["--each-sun", "--top", "1000"]


def measure(program, options):
    command = ["time", "-f", "%M", "-o", "memory", *plant.command(program, *options)]
    command += ["--blocking"] if arguments.blocking else []
    with open("report.csv", "wb") as report:
        start = time.perf_counter()
        done = subprocess.run(command, stdout=report, stderr=subprocess.PIPE, check=True)
        seconds = time.perf_counter() - start
    with open("report.csv", "rb") as report, open("memory") as memory:
        answer = hashlib.file_digest(report, "sha256").digest(), done.stderr.splitlines()[-1]
        kilobytes = int(memory.read())
    os.remove("report.csv")
    return seconds, kilobytes / 1024, answer


parser = argparse.ArgumentParser()
parser.add_argument("--runs", type=int, default=1)
parser.add_argument("--unusual", action="store_true")
parser.add_argument("--blocking", action="store_true")
parser.add_argument("programs", nargs="+", type=os.path.abspath)
arguments = parser.parse_args()

with tempfile.TemporaryDirectory() as folder:
    os.chdir(folder)
    for name, mirrors, suns, options in unusual() if arguments.unusual else comparison():
        plant.write_mirrors(mirrors)
        plant.write_suns(suns)
        line, answers = f"{name:20}", set()
        for program in arguments.programs:
            times, sizes, found = zip(*(measure(program, options) for _ in range(arguments.runs)))
            line += f"{min(times):10.3f} s {max(sizes):6.1f} MB"
            answers.update(found)
        print(line, flush=True)
        assert len(answers) == 1, "the reports differ"
