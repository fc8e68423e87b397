#!/usr/bin/env python3
"""Checks that stocktakes, which have the whole catalog, leave a slow seller's section quick."""
import random

import bulk


def shopping(rng, names, sizes):
    weights = [1 / (n + 4) for n in range(len(names))]
    bought = iter(rng.choices(names, weights, k=sum(sizes)))
    return [tuple(next(bought) for _ in range(size)) for size in sizes]


catalog = [f"p{n}" for n in range(40_000)]
baskets = shopping(random.Random(1), catalog, [10] * 1_000_000) + [frozenset(catalog)] * 12
report = bulk.run(map(",".join, baskets), "--about=p39999").stdout
assert "\nFrequent combinations: 39\n" in report and "\nStrongest suggestions: 20\n" in report
