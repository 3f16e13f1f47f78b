#!/usr/bin/env python3
"""Has $PROGRAM compare two large periods on real threads, and works the answers out for itself."""
import random
from collections import Counter

from helpers import group_start, run

SIZE, SHIFT = 500_000, 20_000
CHANGES = ["stayed", "split", "merged", "moved", "new", "gone"]


def write_exports():
    """Trades of ten titles, in markets of 200. Each period lacks some titles and some links."""
    rng = random.Random(1)
    with open("earlier.csv", "w") as earlier, open("today.csv", "w") as today:
        for a in range(SIZE + SHIFT):
            for span in [10, 10] + [200] * (a % 5 == 0):
                b = group_start(a, span) + rng.randrange(span)  # A title may be paired with itself.
                for file, first in (earlier, 0), (today, SHIFT):
                    if first <= a < first + SIZE:
                        file.write(f"Job {a},Job {b},{int(rng.random() < 0.95)}\n")


def levels_of(table):
    titles, *levels = zip(*(row.split(",") for row in table[1:]))
    return [dict(zip(titles, level)) for level in levels]


def changes_of(flows):
    """`flows` counts the common titles of each family and earlier family."""
    sizes, earlier_sizes = Counter(), Counter()
    for (a, b), count in flows.items():
        sizes[a] += count
        earlier_sizes[b] += count
    return {
        (a, b): CHANGES[2 * (count <= sizes[a] / 2) + (count <= earlier_sizes[b] / 2)]
        for (a, b), count in flows.items()
    }


def compare(today, earlier):
    """Returns the rows of the report's second table, of the flows and of the changes."""
    titles = sorted(today[0].keys() | earlier[0].keys())
    today, earlier = ([[at.get(t, "") for t in titles] for at in both] for both in (today, earlier))
    summary, flow_rows, change_rows = [], [], []
    for level, families in enumerate(today, 1):
        choices = []
        for other, sources in enumerate(earlier, 1):
            flows = Counter(zip(families, sources))
            change = changes_of({pair: count for pair, count in flows.items() if all(pair)})
            stayed = sum(flows[pair] for pair in change if change[pair] == "stayed")
            choices.append((-stayed, abs(other - level), other, flows, change))
        _, _, other, flows, change = min(choices)

        totals = Counter()
        for a, b in sorted(flows, key=lambda pair: [int(cell or 2**32) for cell in pair]):
            totals[change.setdefault((a, b), "new" if a else "gone")] += flows[a, b]
            flow_rows.append(f"{level},{a},{other},{b},{change[a, b]},{flows[a, b]}")
        summary.append([str(level), str(other), *(f"{totals[name]:,}" for name in CHANGES)])
        for title, a, b in zip(titles, families, earlier[other - 1]):
            if change[a, b] != "stayed":
                change_rows.append(f"{level},{title},{a},{other},{b},{change[a, b]}")
    return summary, flow_rows, change_rows


write_exports()
earlier_table = run("earlier.csv", "--csv", "families").splitlines()
with open("last.csv", "w") as file:
    file.write("\n".join([earlier_table[0], *reversed(earlier_table[1:])]))
assert len(earlier_table) == 1 + SIZE
assert run("earlier.csv", "--since", "last.csv", "--csv", "changes").splitlines()[1:] == []

table = run("today.csv", "--csv", "families").splitlines()
summary, flows, changes = compare(levels_of(table), levels_of(earlier_table))
assert any("0" not in row for row in summary), "a level should have every kind of change"
since = ["today.csv", "--since", "last.csv"]
for threads in 1, 4:
    report = run(*since, threads=threads).splitlines()[len(summary) + 5:]
    assert [row.split() for row in report[:len(summary)]] == summary
    assert run(*since, "--csv", "flows", threads=threads).splitlines()[1:] == flows
    assert run(*since, "--csv", "changes", threads=threads).splitlines()[1:] == changes
assert run(*since, "--csv", "families").splitlines() == table
