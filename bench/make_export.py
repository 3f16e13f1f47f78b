"""Writes a made-up job board's export to standard output, to time the program on.

    python3 bench/make_export.py [TITLES ROWS] > export.csv

The default is about 1 GB: 14 million different pairs of 500,000 titles, in no order.
"""
import itertools
import random
import sys
from bisect import bisect

SECTORS, TITLES_PER_TRADE, GENERIC_TITLES = 25, 42, 20
rng = random.Random(1)


def make_word():
    syllables = (rng.choice("bcdfglmnprstv") + rng.choice("aeiou") for _ in range(rng.randint(3, 5)))
    return "".join(syllables).title()


def make_titles(trade_of):
    """A trade's titles share a word. A few have an accent, and a few a comma."""
    ranks = ["Senior", "Junior", "Lead", "Assistant", "Head", "Trainee", "Principal", "Part-Time"]
    roles = ["Engineer", "Technician", "Manager", "Specialist", "Analyst", "Operator", "Advisor"]
    words = {trade: make_word() for trade in sorted(set(trade_of))}
    titles = {}
    for trade in trade_of:
        count = len(titles)
        while len(titles) == count:
            separator = rng.choices([" ", ", ", "é "], [97, 2, 1])[0]
            title = f"{rng.choice(ranks)} {words[trade]} {rng.choice(roles)}{separator}{make_word()}"
            titles[f'"{title}"' if "," in title else title] = None
    return list(titles)


def main(title_count=500_000, row_count=14_000_000):
    trade_count = title_count // TITLES_PER_TRADE
    trade_sizes = [rng.lognormvariate(0, 0.9) for _ in range(trade_count)]
    sector_of = sorted(rng.choices(range(SECTORS), range(5, 5 + SECTORS), k=trade_count))
    trade_of = sorted(rng.choices(range(trade_count), trade_sizes, k=title_count))
    titles = make_titles(trade_of)

    # A trade's titles are consecutive, and so are a sector's.
    popularity = list(itertools.accumulate(min(rng.paretovariate(1.6), 200) for _ in titles))
    trades, sectors = {}, {}
    for title, trade in enumerate(trade_of):
        for spans, key in ((trades, trade), (sectors, sector_of[trade])):
            spans[key] = (spans.get(key, (title,))[0], title + 1)
    generic = rng.sample(range(title_count), GENERIC_TITLES)

    def pick(first, end):
        low = popularity[first - 1] if first else 0
        return bisect(popularity, rng.uniform(low, popularity[end - 1]), first, end - 1)

    pairs = set()
    while len(pairs) < row_count:
        a, kind = pick(0, title_count), rng.random()
        if kind < 0.62:
            b = pick(*trades[trade_of[a]])
        elif kind < 0.89:
            b = pick(*sectors[sector_of[trade_of[a]]])
        elif kind < 0.945:
            b = pick(0, title_count)
        else:
            b = generic[int(GENERIC_TITLES * rng.random() ** 1.7)]
        if a != b:
            pairs.add(min(a, b) * title_count + max(a, b))

    rows = list(pairs)
    rng.shuffle(rows)
    write = sys.stdout.write
    write("title_a,title_b,shared_applicants\n")
    for row in rows:
        a, b = divmod(row, title_count)[:: rng.choice((1, -1))]
        count = 1 if rng.random() < 0.88 else 1 + int(rng.paretovariate(1.3))
        write(f"{titles[a]},{titles[b]},{count}\n")


main(*map(int, sys.argv[1:]))
