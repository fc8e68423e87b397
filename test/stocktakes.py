#!/usr/bin/env python3
"""Checks that stocktakes, which have the whole catalog, leave a slow seller's section quick."""
import collections
import functools
import heapq
import itertools
import random
import unittest
from fractions import Fraction

import program
import shop

CATALOG = [f"p{n}" for n in range(40_000)]


@functools.cache
def interned(names):
    """Equal sets of thousands are quick to compare only if they're the same object."""
    return names


@functools.lru_cache(1000)
def shared(names, basket):
    return interned(names.intersection(basket))


def intersections(start, baskets):
    """Yields what `start` shares with each choice of the baskets, but not `start` itself."""
    seen = set()
    for basket in baskets:
        common = shared(start, basket)
        if len(common) < len(start):
            for each in {common, *(shared(common, other) for other in seen)} - seen:
                seen.add(each)
                yield each


def plain_tables(baskets, subject, top):
    """Returns the combinations and suggestions of a product whose least count is 10."""
    holders = collections.defaultdict(list)
    for basket in (interned(each) if isinstance(each, frozenset) else each for each in baskets):
        for name in set(basket):
            holders[name].append(basket)
    rank = {name: (-len(on), name) for name, on in holders.items()}
    assert len(holders[subject]) <= 200

    @functools.lru_cache(1000)
    def counts(names):
        """How many baskets lack just each name, or under None, how many lack none."""
        first, *second = heapq.nlargest(2, names, key=rank.get)
        near = holders[first] + [each for name in second for each in holders[name] if first not in each]
        lacking = (names.difference(each) for each in near if len(each) >= len(names) - 1)
        return collections.Counter(min(each, default=None) for each in lacking if len(each) <= 1)

    def confidence(names, name):
        return Fraction(counts(names)[None], counts(names)[None] + counts(names)[name])

    def has_rival(names, name):
        own = confidence(names, name)
        smaller = intersections(names, sorted(holders[name], key=len, reverse=True))
        return any(len(each) > 1 and 10 * own < 11 * confidence(each, name) for each in smaller)

    found = intersections(frozenset([*holders, "unsold"]), holders[subject])
    listed = [names for names in found if counts(names)[None] >= 10]
    listed.sort(key=lambda names: (-counts(names)[None], sorted(map(rank.get, names))))
    closed = {names: counts(names)[None] for names in listed}

    convincing = []
    for names, both in closed.items():
        for name in sorted(names, key=rank.get) if len(names) > 1 else []:
            own = confidence(names, name)
            lift = own * len(baskets) / len(holders[name])
            if lift > 1 and 5 * own >= 1:
                convincing.append((lift, own, both, names, name))

    convincing.sort(key=lambda each: -each[0])
    strongest = itertools.islice((each for each in convincing if not has_rival(*each[3:])), top)
    return "\n".join(shop.tables(rank, closed, list(strongest)) + [""])


def shopping(rng, names, sizes):
    weights = [1 / (n + 4) for n in range(len(names))]
    bought = iter(rng.choices(names, weights, k=sum(sizes)))
    return [tuple(next(bought) for _ in range(size)) for size in sizes]


class Stocktakes(unittest.TestCase):
    def test_twelve_among_a_million_receipts(self):
        baskets = shopping(random.Random(1), CATALOG, [10] * 1_000_000) + [frozenset(CATALOG)] * 12
        report = program.run_bounded(map(",".join, baskets), "--about=p39999").stdout
        assert "\nFrequent combinations: 39\n" in report and "\nStrongest suggestions: 20\n" in report
        assert report.endswith(plain_tables(baskets, "p39999", 20))

    def test_at_any_time_of_year_and_some_incomplete(self):
        # Some miss a few products, or the named one. With short receipts, some of the catalog's own
        # suggestions have no rival, and are printed.
        for seed, most_bought in enumerate([2, 4, 20]):
            rng = random.Random(seed)
            names = CATALOG[: rng.randint(10_000, 20_000)]
            count = 100 * len(names) // (most_bought + 1)
            sizes = [rng.randint(1, most_bought) for _ in range(count)]
            baskets = shopping(rng, names, sizes) + [frozenset(names)] * rng.randint(10, 14)
            subject = rng.choice(names[-1000:])
            for missed in [[subject], rng.sample(names, 3)][: (seed + 1) % 3]:
                baskets.append(frozenset(names).difference(missed))
            rng.shuffle(baskets)
            done = program.run_bounded(map(",".join, baskets), f"--about={subject}", "-n100")
            assert done.stdout.endswith(plain_tables(baskets, subject, 100)), f"seed {seed}"

    def test_combinations_that_are_one_product_apart(self):
        rng = random.Random(3)
        baskets = shopping(rng, CATALOG, [10] * 100_000)
        baskets += [frozenset(CATALOG) - {name} for name in rng.sample(CATALOG[:-1], 5)]
        baskets += [frozenset(CATALOG)] * 7
        report = program.run_bounded(map(",".join, baskets), "--about=p39999").stdout
        assert report.endswith(plain_tables(baskets, "p39999", 20))


unittest.main()
