#!/usr/bin/env python3
"""Checks named products' sections on real threads, from a file and from a pipe."""
import itertools
import unittest

import program
import shop

# The copies make a million receipts.
SAMPLE, COPIES = shop.make_receipts(20_000), 50
CLOSED = shop.closed_combinations(SAMPLE, 12)
SPREAD = sorted(set().union(*CLOSED))[5::6]
RANGE = list(dict.fromkeys(["unknown", "39999", "1", "21", *SPREAD, "deposit"]))


def check(lines, copies, named, options, expected):
    program.write("receipts", lines * copies)
    program.write("range", named)
    for threads in [1, 3, 16]:
        report = program.report(*options, "receipts", "--range=range", threads=threads)
        assert report == expected, f"the report is wrong on {threads} threads"

    piped = program.piped_report("receipts", *options, "--range=range")
    assert piped == expected, "a pipe's report is wrong"
    alone = program.report(*options, "receipts", "--about", named[-1])
    assert expected.endswith(alone.split("\n", 1)[1]), "a section depends on what else is named"


class Sections(unittest.TestCase):
    def test_a_range_from_staples_to_products_that_never_sold(self):
        for top, min_percent in [(3, 20), (5000, 0)]:
            expected = shop.sections(SAMPLE, COPIES, CLOSED, RANGE, lambda _: 600, top, min_percent)
            check(SAMPLE, COPIES, RANGE, ["-s600", f"-n{top}", f"-c{min_percent}%"], expected)

    def test_staples_at_the_default_support(self):
        named = [str(n) for n in range(1, 60) if n % 16]
        expected = shop.sections(SAMPLE, COPIES, CLOSED, named, lambda sold: max(-(-sold // 20), 10))
        check(SAMPLE, COPIES, named, [], expected)

    def test_a_product_whose_deposit_is_hidden(self):
        named, hidden = ["21", "2", RANGE[-2]], ["deposit", "1"]
        expected = shop.sections(SAMPLE, COPIES, CLOSED, named, lambda _: 600, hidden=hidden)
        check(SAMPLE, COPIES, named, ["-s600", "--hide", ",".join(hidden)], expected)

    def test_a_hamper(self):
        lines, closed = shop.hamper_shop()
        named = ["7", "chips", "salsa"]
        check(lines, 1, named, ["-s1"], shop.sections(lines, 1, closed, named, lambda _: 1))

    def test_a_gift_box_with_a_trillion_combinations_inside(self):
        # Each of its products is suggested nearly as well by 29 of the others, so the only
        # suggestion is the box itself.
        contents = [f"item {n:02}" for n in range(40)]
        lines = [",".join(each) for each in itertools.combinations(contents, 39)]
        lines.append(",".join(contents + ["box"]))
        report = program.report("--about=box", "-s1", input="\n".join(lines).encode())
        assert report.splitlines()[-3:] == [
            "Strongest suggestions: 1",
            "      lift  confidence    receipts  bought -> also bought",
            f"     41.00     100.00%           1  {', '.join(contents)} -> box",
        ]


unittest.main()
