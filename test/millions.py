#!/usr/bin/env python3
"""Puts three million messages (450 MB) through an outbox on the real disk, in little memory."""
import os
import subprocess
import sys
import tempfile

MAX_MEGABYTES = 40

subprocess.run(["stet", "build", "bench/main.stet", "-o", "tmp/bench"], check=True)
with tempfile.TemporaryDirectory(dir="tmp") as folder:
    bench = subprocess.Popen(["tmp/bench", folder, "300", "10000"])
    _, status, usage = os.wait4(bench.pid, 0)

megabytes = usage.ru_maxrss / (1 << 20 if sys.platform == "darwin" else 1 << 10)
assert status == 0, f"the benchmark ended with status {status}"
assert megabytes < MAX_MEGABYTES, f"the benchmark used {megabytes:.0f} MB"
