"""Runs the built program for the scripts. Each has an empty folder of its own to write in."""
import os
import resource
import subprocess

MOST_BYTES = 2 << 30


def write(path, lines, ending=""):
    """The last line has no line end, unless that's given as `ending`."""
    with open(path, "w", encoding="utf-8") as file:
        file.write("\n".join(lines) + ending)


def run(*options, threads=None, seconds=None, **source):
    """Returns the finished process. `source` may be a file as `stdin`, or bytes to pipe as `input`."""
    command, env = [os.environ["PROGRAM"], *options], dict(os.environ)
    if threads:
        # STET_CORES starts that many threads even on a machine with fewer cores.
        command.append(f"-j{threads}")
        env["STET_CORES"] = str(threads)

    done = subprocess.run(command, env=env, capture_output=True, timeout=seconds, **source)
    done.stdout, done.stderr = done.stdout.decode(), done.stderr.decode()
    return done


def report(*options, **how):
    """Returns what `run` prints, which has to succeed."""
    done = run(*options, **how)
    assert done.returncode == 0, done.stderr
    return done.stdout


def piped_report(path, *options):
    with open(path, "rb") as file:
        return report(*options, input=file.read())


def run_bounded(lines, *options, threads=4, seconds=30):
    """Runs it on receipts that have cost it minutes or gigabytes, and fails if they do again."""
    write("receipts", lines, ending="\n")
    done = run("receipts", *options, threads=threads, seconds=seconds)
    peak = 1024 * resource.getrusage(resource.RUSAGE_CHILDREN).ru_maxrss
    assert peak < MOST_BYTES, f"it took {peak >> 20} MB"
    return done
