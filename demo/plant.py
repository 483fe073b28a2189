"""Writes mirrors.csv and suns.csv for a made-up plant near Ouarzazate, in the current folder.

usage: python3 plant.py MIRRORS DAYS [spiral | rings]

The mirrors are 12 by 10 meters, around a tower at 0,0,250. They spiral out over gentle hills, or
stand in staggered rings on level ground. The suns are the daylight hours of DAYS days that are
spread over a year.
"""
import sys
from itertools import islice
from math import asin, atan2, cos, degrees, pi, radians, sin, sqrt

LATITUDE = radians(31)
TOWER, WIDTH, HEIGHT = (0, 0, 250), 12, 10


def spiral(count):
    golden_angle = pi * (3 - sqrt(5))
    for index in range(count):
        radius = 7 * (index + 100) ** 0.57
        x, y = radius * sin(index * golden_angle), radius * cos(index * golden_angle)
        z = 6 + 4 * sin(x / 170) * cos(y / 230)
        yield f"m{index + 1}", round(x, 3), round(y, 3), round(z, 3)


def rings(count):
    for index, (x, y) in enumerate(islice(ring_positions(), count)):
        yield f"m{index + 1}", round(x, 3), round(y, 3), 6


def ring_positions():
    """Each ring has as many mirrors as the last, until there's room for twice that."""
    radius, per_ring, stagger = 190, 0, 0
    while True:
        room = int(2 * pi * radius / 17)
        if room >= 2 * per_ring:
            per_ring, stagger = room, 0
        for step in range(per_ring):
            angle = 2 * pi * (step + stagger) / per_ring
            yield radius * sin(angle), radius * cos(angle)
        radius, stagger = radius + max(14.5, radius / 50), 0.5 - stagger


def suns(days):
    for day in range(days):
        declination = radians(-23.44) * cos(2 * pi * day / days)
        for hour in range(24):
            angle = radians(15 * (hour + 0.5 - 12))
            east = -cos(declination) * sin(angle)
            north = cos(LATITUDE) * sin(declination) - sin(LATITUDE) * cos(declination) * cos(angle)
            up = sin(LATITUDE) * sin(declination) + cos(LATITUDE) * cos(declination) * cos(angle)
            if up > 0:
                yield round(degrees(atan2(east, north)) % 360, 3), round(degrees(asin(up)), 3)


def write(name, header, rows):
    with open(name, "w") as file:
        for row in [header, *rows]:
            print(*row, sep=",", file=file)


def write_mirrors(rows):
    write("mirrors.csv", ("id", "x", "y", "z"), rows)


def write_suns(rows, is_weighted=False):
    write("suns.csv", ["azimuth", "elevation"] + (["dni"] if is_weighted else []), rows)


def command(program, *options):
    """The command line that runs the program on those two files, for this plant."""
    tower = ",".join(map(str, TOWER))
    sizes = "--width", str(WIDTH), "--height", str(HEIGHT)
    return [program, "mirrors.csv", "suns.csv", "--tower", tower, *sizes, *options]


if __name__ == "__main__":
    layout = {"spiral": spiral, "rings": rings}[sys.argv[3] if len(sys.argv) > 3 else "spiral"]
    write_mirrors(layout(int(sys.argv[1])))
    write_suns(suns(int(sys.argv[2])))
