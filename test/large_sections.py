#!/usr/bin/env python3
"""Checks that a section with over 2,000,000 combinations is refused, quickly and by name."""
import math
import random
import unittest

import program
import shop

LIMIT = 2_000_000


def expect_refusal(done, names):
    assert (done.returncode, done.stdout) == (2, ""), "a section that's too large isn't refused"
    assert done.stderr == (
        "together: a section may have at most 2,000,000 combinations, and a higher --min-support "
        f"gives fewer. These would have more: {', '.join(names)}\n"
    ), done.stderr


def weekly_order(width, seed=1):
    rng = random.Random(seed)
    products = [f"p{n}" for n in range(width)]
    return [",".join(["saffron"] + [p for p in products if rng.random() > 0.02]) for _ in range(52)]


def order_with(name, factors, rng):
    """Returns receipts that give the name as many combinations at -s1 as the factors multiply to.

    Each factor is a shelf of one product fewer, and an order may stop anywhere along one shelf.
    Offer lines follow from the rest of a receipt, so they add no combination, though the search
    finds many more on the way.
    """
    shelves = [[f"{name}{at}.{n}" for n in range(size - 1)] for at, size in enumerate(factors)]
    whole = {product for shelf in shelves for product in shelf}
    orders = [whole] + [whole - set(shelf[n:]) for shelf in shelves for n in range(len(shelf))]
    offers = {f"{name}+{n}": rng.sample(sorted(whole), 3) for n in range(rng.randint(1, 4))}
    return [
        ",".join([name, *sorted(order), *(o for o in offers if order.issuperset(offers[o]))])
        for order in orders
    ]


def expect_printed(done, count):
    assert done.returncode == 0, done.stderr
    assert f"\nFrequent combinations: {count}\n" in done.stdout
    assert done.stdout.count("\n") == count + 12, "the section isn't whole"


class LargeSections(unittest.TestCase):
    def test_a_weekly_order_is_refused(self):
        expect_refusal(program.run_bounded(weekly_order(50), "--about=saffron"), ["saffron"])

    def test_the_message_names_just_the_refused_products_in_order(self):
        lines = weekly_order(50) + ["tea,milk"] * 30
        done = program.run_bounded(lines, "--about=tea,p3,saffron", "-s20")
        expect_refusal(done, ["p3", "saffron"])

    def test_hiding_most_of_the_order_gives_the_report_without_those_products(self):
        lines = weekly_order(50) + ["tea,milk"] * 30
        hidden = [f"p{n}" for n in range(7, 50)]
        rest = [",".join(name for name in line.split(",") if name not in hidden) for line in lines]
        closed = shop.closed_combinations(rest, 10)
        done = program.run_bounded(lines, "--about=tea,saffron", "--hide", ",".join(hidden), "-n5")
        assert done.stdout == shop.sections(rest, 1, closed, ["tea", "saffron"], lambda _: 10, 5)

    def test_a_wide_order_is_refused_before_it_fills_the_memory(self):
        for seed, width in enumerate([100, 400, 2000]):
            done = program.run_bounded(weekly_order(width, seed), "--about=saffron")
            expect_refusal(done, ["saffron"])

    def test_exactly_the_limit_is_printed_and_one_more_is_refused(self):
        # "a" is just at the limit, "b" is one over it, and "c" is far over it.
        for seed, factors in enumerate([[2] * 7 + [5] * 6, [10] * 6 + [2]]):
            rng = random.Random(seed)
            assert math.prod(factors) == LIMIT
            lines = order_with("a", factors, rng) + order_with("b", factors, rng) + ["b,extra", "tea"]
            lines += order_with("c", factors * 2, rng)
            rng.shuffle(lines)

            def run(threads, *options):
                return program.run_bounded(lines, "-s1", "-n0", *options, seconds=120, threads=threads)

            named = rng.sample(["a", "b", "c", "tea", "unknown"], 5)
            expect_refusal(run(7, "--about", ",".join(named)), [n for n in named if n in ["b", "c"]])
            expect_refusal(run(1, "--about=b"), ["b"])
            expect_printed(run(3, "--about=a"), LIMIT)
            expect_printed(run(4, "--about=b", "--hide=extra"), LIMIT)

    def test_the_whole_report_has_no_limit(self):
        lines = order_with("a", [2] * 21, random.Random(1))
        done = program.run_bounded(lines, "-s1", "-n0", seconds=60)
        assert f"\nFrequent combinations: {1 << 21}\n" in done.stdout


unittest.main()
