#!/usr/bin/env python3
"""Checks that $PROGRAM keeps every count of more than 2^23 titles, where no link fits a grid's word.

The titles form paths of four, whose middle link is the lightest. So each half of a path is a
family, and the table of bridges shows all three counts.
"""
import os
import subprocess

PATHS = 2**21 + 1
COUNTS = [1, 2, 64, 65, 127, 128, 255, 256, 1000]


def counts(path):
    middle = COUNTS[path % len(COUNTS)]
    return 2 * middle, middle, 2 * middle + 1


with open("links.csv", "w") as file:
    for path in range(PATHS):
        left, middle, right = counts(path)
        file.write(f"a{path},b{path},{left}\nb{path},c{path},{middle}\nd{path},c{path},{right}\n")

with open("bridges.csv", "w") as file:
    command = [os.environ["PROGRAM"], "links.csv", "--csv", "bridges", "--threads", "4"]
    subprocess.run(command, stdout=file, check=True, timeout=120)

seen = bytearray(2 * PATHS)
with open("bridges.csv") as file:
    next(file)
    for row in file:
        _, title, _, _, with_other, in_all = row.split(",")
        path, side = int(title[1:]), "bc".index(title[0])
        left, middle, right = counts(path)
        assert (int(with_other), int(in_all)) == (middle, middle + (left, right)[side]), row
        seen[2 * path + side] += 1
assert seen.count(1) == len(seen), "each middle title should be a bridge once"
