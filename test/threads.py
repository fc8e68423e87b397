#!/usr/bin/env python3
"""Checks that real threads give the right report, and the same one however many there are."""
import itertools
import os
import subprocess

import shop


def check(lines, min_count, expected):
    with open("receipts", "w", encoding="utf-8") as file:
        file.write("\n".join(lines))

    # STET_CORES starts that many threads even on a machine with fewer cores.
    reports = {
        subprocess.check_output(
            [os.environ["PROGRAM"], "receipts", f"-s{min_count}", "-n5000", f"-j{threads}"],
            env={**os.environ, "STET_CORES": str(threads)},
        )
        for threads in [1, 2, 3, 4, 16]
    }
    assert len(reports) == 1, "the report depends on the number of threads"
    assert shop.combinations_in(reports.pop()) == expected, "the combinations are wrong"


# A million receipts, which take several batches.
sample = shop.make_receipts(20_000)
closed = shop.closed_combinations(sample, 12)
check(sample * 50, 12 * 50, {names: 50 * count for names, count in closed.items()})

# Each receipt lacks one of 16 products, so half of the search is under one product.
staples = [f"staple {n}" for n in range(16)]
check(
    [",".join(names) for names in itertools.combinations(staples, 15)] * 1000,
    1,
    {
        frozenset(names): 1000 * (16 - size)
        for size in range(1, 16)
        for names in itertools.combinations(staples, size)
    },
)

# Two receipts have a whole catalog.
catalog = [str(n) for n in range(20_000)]
check([",".join(catalog)] * 2 + ["7"], 2, {frozenset(catalog): 2, frozenset(["7"]): 3})
