#!/usr/bin/env python3
"""Checks named products' sections on real threads, from a file and from a pipe."""
import itertools

import program
import shop


def check(lines, copies, named, options, expected):
    program.write("receipts", lines * copies)
    program.write("range", named)
    for threads in [1, 3, 16]:
        report = program.report(*options, "receipts", "--range=range", threads=threads)
        assert report == expected, f"the report is wrong on {threads} threads"

    piped = program.piped_report("receipts", *options, "--range=range")
    assert piped == expected, "a pipe's report is wrong"
    alone = program.report(*options, "receipts", "--about", named[-1])
    assert expected.endswith(alone.split("\n", 1)[1]), "a section depends on what else is named"


# A million receipts, and a range from staples to products that never sold.
sample = shop.make_receipts(20_000)
closed = shop.closed_combinations(sample, 12)
named = ["unknown", "39999", "1", "21", *sorted(set().union(*closed))[5::6], "deposit"]
named = list(dict.fromkeys(named))
for top, min_percent in [(3, 20), (5000, 0)]:
    expected = shop.sections(sample, 50, closed, named, lambda _: 600, top, min_percent)
    check(sample, 50, named, ["-s600", f"-n{top}", f"-c{min_percent}%"], expected)

staples = [str(n) for n in range(1, 60) if n % 16]
expected = shop.sections(sample, 50, closed, staples, lambda sold: max(-(-sold // 20), 10))
check(sample, 50, staples, [], expected)

# Product 21 always comes with the deposit.
named, hidden = ["21", "2", named[-2]], ["deposit", "1"]
expected = shop.sections(sample, 50, closed, named, lambda _: 600, hidden=hidden)
check(sample, 50, named, ["-s600", "--hide", ",".join(hidden)], expected)

lines, closed = shop.hamper_shop()
named = ["7", "chips", "salsa"]
check(lines, 1, named, ["-s1"], shop.sections(lines, 1, closed, named, lambda _: 1))

# The whole report would have a trillion combinations inside this gift box. Each of its products is
# suggested nearly as well by 29 of the others, so the only suggestion is the box itself.
contents = [f"item {n:02}" for n in range(40)]
lines = [",".join(each) for each in itertools.combinations(contents, 39)]
lines.append(",".join(contents + ["box"]))
report = program.report("--about=box", "-s1", input="\n".join(lines).encode())
assert report.splitlines()[-3:] == [
    "Strongest suggestions: 1",
    "      lift  confidence    receipts  bought -> also bought",
    f"     41.00     100.00%           1  {', '.join(contents)} -> box",
]
