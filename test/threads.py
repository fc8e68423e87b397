#!/usr/bin/env python3
"""Checks that real threads give the right report, and the same one however many there are."""
import itertools

import program
import shop


def check(lines, min_count, closed, *more_options):
    program.write("receipts", lines)
    options = [f"-s{min_count}", "-n5000", *more_options]
    reports = {program.report(*options, "receipts", threads=n) for n in [1, 2, 3, 4, 16]}
    assert len(reports) == 1, "the report depends on the number of threads"

    # A file and a pipe are read in different ways.
    with open("receipts", "rb") as file:
        reports.add(program.report(*options, stdin=file))
    reports.add(program.piped_report("receipts", *options))
    assert len(reports) == 1, "the report depends on where the input comes from"
    assert reports == {shop.report(len(lines), min_count, closed, 5000)}, "the report is wrong"


# A million receipts, which take several batches.
sample = shop.make_receipts(20_000)
closed = shop.closed_combinations(sample, 12)
check(sample * 50, 12 * 50, {names: 50 * count for names, count in closed.items()})

# At a higher support, only the products that a sample finds are listed. The second file ends with a
# pair that the sample misses, so it has to be read again.
common = {names: 50 * count for names, count in closed.items() if count >= 300}
check(sample * 50, 300 * 50, common)
check(sample * 50 + ["holly,ivy"] * 15_000, 300 * 50, {**common, frozenset(["holly", "ivy"]): 15_000})

# Product 21 always comes with the deposit, so it's only listed by itself once that's hidden.
hidden = ["deposit", "1", "crème fraîche no. 16", "39999"]
shown = shop.hiding(common, hidden)
assert frozenset(["21"]) in shown and frozenset(["21"]) not in common
check(sample * 50, 300 * 50, shown, "--hide", ",".join(hidden))

# Each receipt lacks one of 16 products, so half of the search is under one product.
staples = [f"staple {n}" for n in range(16)]
check(
    [",".join(names) for names in itertools.combinations(staples, 15)] * 1000,
    1,
    {
        frozenset(names): 1000 * (16 - size)
        for size in range(1, 16)
        for names in itertools.combinations(staples, size)
    },
)

# Two receipts have a whole catalog.
catalog = [str(n) for n in range(20_000)]
check([",".join(catalog)] * 2 + ["7"], 2, {frozenset(catalog): 2, frozenset(["7"]): 3})

lines, closed = shop.hamper_shop()
check(lines, 1, closed)
