#!/usr/bin/env python3
"""Holds millions of texts overnight on the real disk, without slowing alerts or filling memory."""
import re
import subprocess
import tempfile

MAX_MEGABYTES = 40
MAX_SECONDS_FOR_ALERTS = 5

subprocess.run(["stet", "build", "bench/night.stet", "-o", "tmp/night"], check=True)

# With one part, each campaign is in one run. With 30, every long run has them all.
for parts in [1, 30]:
    with tempfile.TemporaryDirectory(dir="tmp") as folder:
        # A process's peak starts at its parent's size, so a shell stands between it and Python.
        command = f"tmp/night {folder} {parts}; exit $?"
        report = subprocess.check_output(command, shell=True, text=True)

    print(report)
    assert int(re.search(r"later alerts: (\d+) ms", report)[1]) < MAX_SECONDS_FOR_ALERTS * 1000
    assert int(re.search(r"peak memory: (\d+) KB", report)[1]) < MAX_MEGABYTES * 1024
