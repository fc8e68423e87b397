#!/usr/bin/env python3
"""Checks that a section with over 2,000,000 combinations is refused, quickly and by name."""
import random

import bulk


def expect_refusal(done, names):
    assert (done.returncode, done.stdout) == (2, ""), "a section that's too large isn't refused"
    assert done.stderr == (
        "together: a section may have at most 2,000,000 combinations, and a higher --min-support "
        f"gives fewer. These would have more: {', '.join(names)}\n"
    ), done.stderr


def weekly_order(width, seed=1):
    rng = random.Random(seed)
    products = [f"p{n}" for n in range(width)]
    return [",".join(["saffron"] + [p for p in products if rng.random() > 0.02]) for _ in range(52)]


expect_refusal(bulk.run(weekly_order(50), "--about=saffron"), ["saffron"])

shop = weekly_order(50) + ["tea,milk"] * 30
expect_refusal(bulk.run(shop, "--about=tea,p3,saffron", "-s20"), ["p3", "saffron"])
