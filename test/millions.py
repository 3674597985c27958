#!/usr/bin/env python3
"""Puts millions of messages through an outbox on the real disk, in memory that doesn't grow."""
import re
import subprocess
import tempfile
from concurrent.futures import ThreadPoolExecutor

MAX_MEGABYTES = 40
MAX_GROWTH_MEGABYTES = 3

# Each has a batch size, enough batches to fill the outbox's buffers, and many more. A batch of 300
# nearly fills a block, so it's the largest whose run has no file.
LOADS = [(10_000, 70, 300), (300, 1_000, 10_000), (1, 20_000, 100_000)]


def peak_megabytes(batches, batch_size):
    with tempfile.TemporaryDirectory(dir="tmp") as folder:
        # A process's peak starts at its parent's size, so a shell stands between it and Python.
        command = f"tmp/bench {folder} {batches} {batch_size}; exit $?"
        report = subprocess.check_output(command, shell=True, text=True)

    return int(re.search(r"peak memory: (\d+) KB", report)[1]) / 1024


def check(load):
    batch_size, few, many = load
    before, after = peak_megabytes(few, batch_size), peak_megabytes(many, batch_size)
    summary = f"batches of {batch_size}: {before:.1f} MB for {few}, {after:.1f} MB for {many}"
    print(summary)
    assert after < MAX_MEGABYTES and after - before < MAX_GROWTH_MEGABYTES, summary


subprocess.run(["stet", "build", "bench/main.stet", "-o", "tmp/bench"], check=True)
with ThreadPoolExecutor() as pool:
    list(pool.map(check, LOADS))
