#!/usr/bin/env python3
"""Gives the built program a hundred million receipts, and checks its whole report and a range's.

Usage: slow/hundred_million.py PROGRAM
"""
import os
import subprocess
import sys
import tempfile
import time

sys.path.insert(0, os.path.join(os.path.dirname(__file__), "..", "test"))
import shop

COPIES = 500
MIN_COUNT = 50

sample = shop.make_receipts(200_000)
text = ("\n".join(sample) + "\n").encode()
closed = shop.closed_combinations(sample, MIN_COUNT)


def report(label, options):
    start = time.monotonic()
    command = [sys.argv[1], f"--min-support={MIN_COUNT * COPIES}", *options]
    program = subprocess.Popen(command, stdin=subprocess.PIPE, stdout=subprocess.PIPE)
    for _ in range(COPIES):
        program.stdin.write(text)
    output, _ = program.communicate()
    assert program.returncode == 0
    print(f"{label}: {time.monotonic() - start:.1f} s")
    return output.decode()


on_all_cores = report("all cores", [])
expected = {names: count * COPIES for names, count in closed.items()}
assert on_all_cores == shop.report(100_000_000, MIN_COUNT * COPIES, expected)
assert report("one thread", ["--threads=1"]) == on_all_cores

with tempfile.NamedTemporaryFile() as file:
    for _ in range(COPIES):
        file.write(text)
    file.flush()
    command = [sys.argv[1], f"--min-support={MIN_COUNT * COPIES}", file.name]
    assert subprocess.check_output(command).decode() == on_all_cores, "a file's report isn't a pipe's"

    hidden = ["deposit", "1"]
    shown = subprocess.check_output(command + ["--hide", ",".join(hidden)]).decode()
    assert shown == shop.report(100_000_000, MIN_COUNT * COPIES, shop.hiding(expected, hidden))

    named = sorted(set().union(*closed))[::7][:500]
    start = time.monotonic()
    sections = subprocess.check_output(command + ["--about", ",".join(named)]).decode()
    print(f"a range of {len(named)}: {time.monotonic() - start:.1f} s")
    assert sections == shop.sections(sample, COPIES, closed, named, lambda _: MIN_COUNT * COPIES)

print(f"all {len(closed)} combinations are right")
