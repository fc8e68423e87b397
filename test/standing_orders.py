#!/usr/bin/env python3
"""Checks that the section of a product that's only in a daily order is quick, and exact."""
import collections
import itertools
import random
import unittest
from fractions import Fraction

import program
import shop

NAMES = [f"p{n}" for n in range(1000)]


def expect_turkey(baskets, suggested):
    """Turkey is on just ten receipts, so it has one combination, which suggests these products."""
    lines = [",".join(basket) for basket in baskets]
    baskets = [set(basket) for basket in baskets]
    sales = collections.Counter(itertools.chain(*baskets))
    rank = {name: (-sold, name) for name, sold in sales.items()}
    names = frozenset(set.intersection(*(each for each in baskets if "turkey" in each)))
    strongest = []
    for name in suggested:
        given = names - {name}
        confidence = Fraction(10, sum(given <= each for each in baskets))
        strongest.append((confidence * len(lines) / sales[name], confidence, 10, names, name))

    rows = [f"Receipts: {len(lines)}", *shop.heading("turkey", sales["turkey"], 10)]
    rows += shop.partners_table(baskets, sales, "turkey", 10)
    rows += shop.tables(rank, {names: 10}, strongest)
    assert program.run_bounded(lines, "--about=turkey", seconds=10).stdout == "\n".join(rows + [""])


def canteen(seed, ordinary):
    rng = random.Random(seed)
    baskets = [rng.choices(NAMES, k=10) for _ in range(ordinary)]
    for day in range(365):
        order = [name for name in NAMES[:100] if rng.random() > 0.02]
        if day < 10 or rng.random() < 0.8:
            order.append("cream")
        baskets.append(order + ["turkey"] * (day < 10))
    return baskets


def close_call(rng, has_rival):
    """Returns an order where the best choice of products just is, or just isn't, a rival for cream.

    Turkey always comes with cream, so a rival needs over ten days with cream for each one without.
    What a day lacks is all from one aisle, so the best choice can be found an aisle at a time.
    """
    aisles = [NAMES[at : at + 4] for at in range(0, rng.choice([60, 100, 200]), 4)]
    whole = set(itertools.chain(*aisles))
    days, margin = [(set(), True)] * 20, 20
    for aisle in aisles:
        lacking = [{name} for name in aisle]
        lacking += [set(rng.sample(aisle, rng.choice([1, 1, 2, 3]))) for _ in range(rng.randint(5, 20))]
        own = [(lacks, rng.random() < 0.85) for lacks in lacking]
        choices = itertools.chain(*(itertools.combinations(aisle, size) for size in range(5)))
        margin += max(
            sum(1 if cream else -10 for lacks, cream in own if lacks.isdisjoint(choice))
            for choice in choices
        )
        days += own

    # Days with the whole order bring the best margin to 1, or to 0. Ten of them have turkey.
    without = margin // 10 + 5
    days += [(set(), False)] * without + [(set(), True)] * (10 * without - margin + has_rival)
    baskets = [sorted(whole - lacks) + ["cream"] * cream for lacks, cream in days]
    for basket in baskets[:10]:
        basket.append("turkey")
    rng.shuffle(baskets)
    return baskets + [["tea"]] * 2000


class StandingOrders(unittest.TestCase):
    def test_a_canteen_by_itself(self):
        expect_turkey(canteen(3, 0) + [["tea"]] * 635, [])
        expect_turkey(canteen(1, 0) + [["tea"]] * 635, ["turkey", "cream"])

    def test_a_canteen_among_ordinary_receipts(self):
        for seed in range(1, 9):
            expect_turkey(canteen(seed, 100_000), ["cream"] if seed in [2, 4] else [])

    def test_one_receipt_decides_whether_there_is_a_rival(self):
        for seed, has_rival in itertools.product(range(12), [False, True]):
            expect_turkey(close_call(random.Random(seed), has_rival), [] if has_rival else ["cream"])


unittest.main()
