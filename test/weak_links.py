#!/usr/bin/env python3
"""Checks that $PROGRAM prints the same with --min-shared as for an export without the weak links.

In one such export, their rows have a count of 0, so that their titles still exist. In another the
rows are deleted, which may only take the lone titles out of the tables.
"""
import random
from collections import Counter

from helpers import partner, run

SIZE = 530_000  # From 2^19 titles, a count above 64 is packed in another way, as is one above 4,095.
COUNTS = [1, 2, 63, 64, 65, 4095, 4096, 4097]
rng = random.Random(1)


def write(name, rows):
    with open(name, "w") as file:
        file.writelines(f"Job {a},Job {b},{count}\n" for a, b, count in rows)


# Most links are inside trades of ten, so many pairs have two rows, which end up far apart.
rows, shared = [], Counter()
for a in range(SIZE):
    for span in [10] + [SIZE] * (a % 2):
        b = partner(rng, a, span)
        count = rng.choice(COUNTS)
        rows.append((a, b, count))
        shared[min(a, b), max(a, b)] += count
rng.shuffle(rows)
write("all.csv", rows)

for least, threads in ((65, 7), (4097, 1)):
    write("kept.csv", ((a, b, n if shared[min(a, b), max(a, b)] >= least else 0) for a, b, n in rows))
    kept = sum(count >= least for count in shared.values())
    counts = f"{SIZE:,} titles, {kept:,} links"
    arguments = ["all.csv", "--min-shared", str(least)]

    first_line, rest = run(*arguments, threads=threads).split("\n", 1)
    assert first_line == f"{counts} ({len(shared) - kept:,} weaker links ignored)", first_line
    assert f"{counts}\n{rest}" == run("kept.csv"), least
    printed = {}
    for table in ("families", "bridges"):
        printed[table] = run(*arguments, "--csv", table, threads=threads)
        assert printed[table] == run("kept.csv", "--csv", table), (least, table)

    linked_rows = [(a, b, n) for a, b, n in rows if shared[min(a, b), max(a, b)] >= least]
    write("linked.csv", linked_rows)
    assert run("linked.csv", "--csv", "bridges") == printed["bridges"], least
    linked = {f"Job {title}" for a, b, _ in linked_rows for title in (a, b)}
    header, *families = printed["families"].splitlines()
    expected = [header, *(row for row in families if row.split(",")[0] in linked)]
    assert run("linked.csv", "--csv", "families").splitlines() == expected, least
