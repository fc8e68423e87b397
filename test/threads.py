#!/usr/bin/env python3
"""Checks that real threads give the right report, and the same one however many there are."""
import itertools
import unittest

import program
import shop

SAMPLE, COPIES = shop.make_receipts(20_000), 50
SAMPLE_CLOSED = shop.closed_combinations(SAMPLE, 12)


def closed_from(least):
    """Returns the copies' closed combinations that are on at least this many of the sample's lines."""
    return {names: COPIES * count for names, count in SAMPLE_CLOSED.items() if count >= least}


def check(lines, min_count, closed, *more_options):
    program.write("receipts", lines)
    options = [f"-s{min_count}", "-n5000", *more_options]
    reports = {program.report(*options, "receipts", threads=n) for n in [1, 2, 3, 4, 16]}
    assert len(reports) == 1, "the report depends on the number of threads"

    # A file and a pipe are read in different ways.
    with open("receipts", "rb") as file:
        reports.add(program.report(*options, stdin=file))
    reports.add(program.piped_report("receipts", *options))
    assert len(reports) == 1, "the report depends on where the input comes from"
    assert reports == {shop.report(len(lines), min_count, closed, 5000)}, "the report is wrong"


class Threads(unittest.TestCase):
    def test_a_million_receipts_in_several_batches(self):
        check(SAMPLE * COPIES, 12 * COPIES, closed_from(12))

    def test_a_support_at_which_only_a_samples_products_are_listed(self):
        check(SAMPLE * COPIES, 300 * COPIES, closed_from(300))

    def test_a_file_is_read_again_if_the_sample_misses_a_pair_at_its_end(self):
        closed = {**closed_from(300), frozenset(["holly", "ivy"]): 15_000}
        check(SAMPLE * COPIES + ["holly,ivy"] * 15_000, 300 * COPIES, closed)

    def test_a_product_is_listed_by_itself_once_its_deposit_is_hidden(self):
        hidden = ["deposit", "1", "crème fraîche no. 16", "39999"]
        closed = closed_from(300)
        shown = shop.hiding(closed, hidden)
        assert frozenset(["21"]) in shown and frozenset(["21"]) not in closed
        check(SAMPLE * COPIES, 300 * COPIES, shown, "--hide", ",".join(hidden))

    def test_half_of_the_search_is_under_one_product(self):
        # Each receipt lacks one of the 16 products.
        staples = [f"staple {n}" for n in range(16)]
        closed = {
            frozenset(names): 1000 * (16 - size)
            for size in range(1, 16)
            for names in itertools.combinations(staples, size)
        }
        check([",".join(names) for names in itertools.combinations(staples, 15)] * 1000, 1, closed)

    def test_two_receipts_have_a_whole_catalog(self):
        catalog = [str(n) for n in range(20_000)]
        check([",".join(catalog)] * 2 + ["7"], 2, {frozenset(catalog): 2, frozenset(["7"]): 3})

    def test_a_hamper(self):
        lines, closed = shop.hamper_shop()
        check(lines, 1, closed)


unittest.main()
