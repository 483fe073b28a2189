"""Writes mirrors.csv and suns.csv for a made-up plant near Ouarzazate, in the current folder.

usage: python3 plant.py MIRRORS DAYS

The mirrors are 12 by 10 meters, and spiral out from a tower at 0,0,250 over gentle hills. The suns
are the daylight hours of DAYS days that are spread over a year.
"""
import sys
from math import asin, atan2, cos, degrees, pi, radians, sin, sqrt

LATITUDE = radians(31)


def mirrors(count):
    golden_angle = pi * (3 - sqrt(5))
    for index in range(count):
        radius = 7 * (index + 100) ** 0.57
        x, y = radius * sin(index * golden_angle), radius * cos(index * golden_angle)
        z = 6 + 4 * sin(x / 170) * cos(y / 230)
        yield f"m{index + 1}", round(x, 3), round(y, 3), round(z, 3)


def suns(days):
    for day in range(days):
        declination = radians(-23.44) * cos(2 * pi * day / days)
        for hour in range(24):
            angle = radians(15 * (hour + 0.5 - 12))
            east = -cos(declination) * sin(angle)
            north = cos(LATITUDE) * sin(declination) - sin(LATITUDE) * cos(declination) * cos(angle)
            up = sin(LATITUDE) * sin(declination) + cos(LATITUDE) * cos(declination) * cos(angle)
            if up > 0:
                yield round(degrees(atan2(east, north)) % 360, 3), round(degrees(asin(up)), 3)


def write(name, header, rows):
    with open(name, "w") as file:
        for row in [header, *rows]:
            print(*row, sep=",", file=file)


if __name__ == "__main__":
    write("mirrors.csv", ("id", "x", "y", "z"), mirrors(int(sys.argv[1])))
    write("suns.csv", ("azimuth", "elevation"), suns(int(sys.argv[2])))
