"""Runs the built program on receipts that have cost it minutes or gigabytes."""
import os
import resource
import subprocess

MOST_BYTES = 2 << 30


def run(lines, *options, seconds=30, threads=4):
    """Returns the finished process. It fails if that takes too long, or too much memory."""
    with open("receipts", "w", encoding="utf-8") as file:
        file.writelines(line + "\n" for line in lines)

    with open("report", "w+", encoding="utf-8") as report:
        done = subprocess.run(
            [os.environ["PROGRAM"], "receipts", f"-j{threads}", *options],
            env={**os.environ, "STET_CORES": str(threads)},
            stdout=report,
            stderr=subprocess.PIPE,
            text=True,
            timeout=seconds,
        )
        report.seek(0)
        done.stdout = report.read()

    peak = 1024 * resource.getrusage(resource.RUSAGE_CHILDREN).ru_maxrss
    assert peak < MOST_BYTES, f"it took {peak >> 20} MB"
    return done
