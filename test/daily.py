#!/usr/bin/env python3
"""Reuses a thousand ids daily for a month on the real disk, in memory that doesn't grow."""
import re
import subprocess
import tempfile

MAX_MEGABYTES = 40
MAX_GROWTH_MEGABYTES = 3


def peak_megabytes(days):
    with tempfile.TemporaryDirectory(dir="tmp") as folder:
        # A process's peak starts at its parent's size, so a shell stands between it and Python.
        command = f"tmp/daily {folder} {days}; exit $?"
        report = subprocess.check_output(command, shell=True, text=True)

    print(report)
    return int(re.search(r"peak memory: (\d+) KB", report)[1]) / 1024


subprocess.run(["stet", "build", "bench/daily.stet", "-o", "tmp/daily"], check=True)
before, after = peak_megabytes(5), peak_megabytes(30)
assert after < MAX_MEGABYTES and after - before < MAX_GROWTH_MEGABYTES
