#!/usr/bin/env python3
"""Runs the built program, $PROGRAM, on large inputs with real threads, and checks its answers."""
import csv
import os
import random
import subprocess
from collections import Counter
from fractions import Fraction

rng = random.Random(1)


def run(*arguments, threads=4, text=None):
    return subprocess.run(
        [os.environ["PROGRAM"], "--threads", str(threads), *arguments],
        env={**os.environ, "STET_CORES": "7"},  # Allow that many threads on any machine.
        input=text, stdout=subprocess.PIPE, text=True, check=True, timeout=60,
    ).stdout


def modularity(links, family_of):
    strengths, inside = Counter(), 0
    for a, b, weight in links:
        strengths[family_of[a]] += weight
        strengths[family_of[b]] += weight
        if family_of[a] == family_of[b]:
            inside += 2 * weight
    total = sum(strengths.values())
    return Fraction(inside * total - sum(s * s for s in strengths.values()), total * total)


def count_connected_pieces(links, family_of):
    parent = list(range(len(family_of)))

    def root(title):
        while parent[title] != title:
            parent[title] = parent[parent[title]]
            title = parent[title]
        return title

    for a, b, _ in links:
        if family_of[a] == family_of[b]:
            parent[root(a)] = root(b)
    return sum(title == above for title, above in enumerate(parent))


def check(size, links):
    """Checks the rules in NOTES.md, and returns each title's broadest family."""
    names = [f"Job Title {title:07}" for title in range(size)]
    lines = [f"{names[a]},{names[b]},{weight}\n" for a, b, weight in links]
    with open("links.csv", "w") as file:
        file.writelines(lines)

    table = run("links.csv", "--csv", "families", threads=1)
    for threads in (2, 3, 7):
        assert run("links.csv", "--csv", "families", threads=threads) == table, threads
    report = run("links.csv", threads=1)
    assert run(text="".join(reversed(lines))) == report, "row order or threads changed the report"

    titles, *levels = zip(*csv.reader(table.splitlines()[1:]))
    assert list(titles) == names, "each title should be listed once"
    scores = [modularity(links, level) for level in levels]
    assert scores == sorted(set(scores), reverse=True), "broader levels should score higher"
    for depth, level in enumerate(levels):
        count = len(set(level))
        assert count_connected_pieces(links, level) == count, "a family isn't connected"
        assert depth == 0 or len(set(zip(level, levels[depth - 1]))) == count, "not nested"
        summary = [str(depth + 1), f"{count:,}", f"{float(scores[depth]):.4f}"]
        assert report.splitlines()[3 + depth].split() == summary
    return levels[0]


def check_planted_markets():
    """Two million links, mostly inside trades of 50 titles, which are inside markets of 2,500."""
    size, links = 100_000, []
    for a in range(size):
        for span in [50] * 12 + [2500] * 5 + [size] * 3:
            b = a - a % span + (a + rng.randrange(1, span)) % span
            links.append((a, b, rng.randrange(5, 15)))

    family_of = check(size, links)
    matches = {(title // 2500, family) for title, family in enumerate(family_of)}
    assert len(matches) == len(set(family_of)) == 40, "the planted markets weren't found"


def check_hubs():
    """A few hubs and no structure, so that moves often conflict and tie."""
    size = 50_000
    check(size, [(a, int(a * rng.random() ** 3), 1) for a in range(1, size) for _ in range(3)])


def check_rising_chain():
    """This takes minutes if there's no limit on the number of sweeps."""
    size = 500_000
    check(size, [(title - 1, title, title) for title in range(1, size)])


check_planted_markets()
check_hubs()
check_rising_chain()
