#!/usr/bin/env python3
"""Runs the built program, $PROGRAM, on large inputs with real threads, and checks its answers."""
import csv
import gc
import hashlib
import random
from fractions import Fraction

from helpers import partner, run

gc.disable()  # Searching millions of links for cycles is slow, and they have none.
rng = random.Random(1)


def modularity(links, family_of):
    strengths, inside = [0] * (max(family_of) + 1), 0
    for a, b, weight in links:
        strengths[family_of[a]] += weight
        strengths[family_of[b]] += weight
        if family_of[a] == family_of[b]:
            inside += 2 * weight
    total = sum(strengths)
    return Fraction(inside * total - sum(s * s for s in strengths), total * total)


def count_connected_pieces(links, family_of):
    parent = list(range(len(family_of)))

    def root(title):
        while parent[title] != title:
            parent[title] = parent[parent[title]]
            title = parent[title]
        return title

    for a, b, _ in links:
        if family_of[a] == family_of[b]:
            parent[root(a)] = root(b)
    return sum(title == above for title, above in enumerate(parent))


def check(size, links, digest):
    """Checks the rules in NOTES.md, and returns each title's broadest family.

    `digest` is that of the output before the program was tuned, which tuning mustn't change.
    """
    names = [f"Job Title {title:07}" for title in range(size)]
    lines = [f"{names[a]},{names[b]},{weight}\n" for a, b, weight in links]
    with open("links.csv", "w") as file:
        file.writelines(lines)

    table = run("links.csv", "--csv", "families", threads=1)
    for threads in (2, 3, 7):
        assert run("links.csv", "--csv", "families", threads=threads) == table, threads
    report = run("links.csv", threads=1)
    assert run(text="".join(reversed(lines))) == report, "row order or threads changed the report"
    printed = report + table + run("links.csv", "--csv", "bridges")
    assert hashlib.sha256(printed.encode()).hexdigest()[:16] == digest, "the output has changed"

    titles, *levels = zip(*csv.reader(table.splitlines()[1:]))
    levels = [list(map(int, level)) for level in levels]
    assert list(titles) == names, "each title should be listed once"
    scores = [modularity(links, level) for level in levels]
    assert scores == sorted(set(scores), reverse=True), "broader levels should score higher"
    for depth, level in enumerate(levels):
        count = len(set(level))
        assert count_connected_pieces(links, level) == count, "a family isn't connected"
        assert depth == 0 or len(set(zip(level, levels[depth - 1]))) == count, "not nested"
        summary = [str(depth + 1), f"{count:,}", f"{float(scores[depth]):.4f}"]
        assert report.splitlines()[3 + depth].split() == summary
    return levels[0]


def check_planted_markets():
    """Two million links, mostly inside trades of 50 titles, which are inside markets of 2,500."""
    size, links = 100_000, []
    for a in range(size):
        for span in [50] * 12 + [2500] * 5 + [size] * 3:
            b = partner(rng, a, span)
            links.append((a, b, rng.randrange(5, 15)))

    family_of = check(size, links, "9cad0f9141c16e0d")
    matches = {(title // 2500, family) for title, family in enumerate(family_of)}
    assert len(matches) == len(set(family_of)) == 40, "the planted markets weren't found"


def check_hubs():
    """A few hubs and no structure, so that moves often conflict and tie."""
    size = 50_000
    links = [(a, int(a * rng.random() ** 3), 1) for a in range(1, size) for _ in range(3)]
    check(size, links, "2bdd0ed3de6bc476")


def check_rising_chain():
    """This takes minutes if there's no limit on the number of sweeps."""
    size = 500_000
    check(size, [(title - 1, title, title) for title in range(1, size)], "e6364a17df701187")


def check_generic_titles():
    """Small trades, a few titles with tens of thousands of links, and a few enormous counts."""
    size, links = 60_000, []
    for a in range(size):
        for span in [30] * 5 + [3000] * 2:
            b = partner(rng, a, span)
            links.append((a, b, 1 if rng.random() < 0.9 else int(rng.paretovariate(0.9))))
        links += [(a, hub, 1) for hub in range(6) if hub != a and rng.random() < 0.3]
    check(size, links, "37e08697031c8ce2")


def check_many_titles():
    """More than 2^19 titles, from where a count above 64 is packed in another way."""
    size, links = 530_000, []
    counts = [1, 2, 63, 64, 65, 255, 256, 4095, 4096]
    for a in range(size):
        for span in [10] + [size] * (a % 8 == 0):
            b = partner(rng, a, span)
            links.append((a, b, rng.choice(counts)))
    check(size, links, "b9bf9362ed47cfb0")


check_planted_markets()
check_hubs()
check_rising_chain()
check_generic_titles()
check_many_titles()
