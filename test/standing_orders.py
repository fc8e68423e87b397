#!/usr/bin/env python3
"""Checks that the section of a product that's only in a daily order is quick, and exact."""
import collections
import itertools
import random
from fractions import Fraction

import bulk
import shop

NAMES = [f"p{n}" for n in range(1000)]


def expect_turkey(baskets, suggested):
    """Turkey is on just ten receipts, so it has one combination, which suggests these products."""
    lines = [",".join(basket) for basket in baskets]
    baskets = [set(basket) for basket in baskets]
    sales = collections.Counter(itertools.chain(*baskets))
    rank = {name: (-sold, name) for name, sold in sales.items()}
    names = frozenset(set.intersection(*(each for each in baskets if "turkey" in each)))
    strongest = []
    for name in suggested:
        given = names - {name}
        confidence = Fraction(10, sum(given <= each for each in baskets))
        strongest.append((confidence * len(lines) / sales[name], confidence, 10, names, name))

    partners = shop.sections(lines, 1, {}, ["turkey"], lambda _: 10).decode()
    expected = partners[: partners.index("\nFrequent combinations")]
    expected += "\n".join(shop.tables(rank, {names: 10}, strongest)) + "\n"
    assert bulk.run(lines, "--about=turkey", seconds=10).stdout == expected


def canteen(seed, ordinary):
    rng = random.Random(seed)
    baskets = [rng.choices(NAMES, k=10) for _ in range(ordinary)]
    for day in range(365):
        order = [name for name in NAMES[:100] if rng.random() > 0.02]
        if day < 10 or rng.random() < 0.8:
            order.append("cream")
        baskets.append(order + ["turkey"] * (day < 10))
    return baskets


expect_turkey(canteen(3, 0) + [["tea"]] * 635, [])
expect_turkey(canteen(1, 0) + [["tea"]] * 635, ["turkey", "cream"])
for seed in range(1, 9):
    expect_turkey(canteen(seed, 100_000), ["cream"] if seed in [2, 4] else [])
