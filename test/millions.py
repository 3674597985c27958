#!/usr/bin/env python3
"""Puts millions of messages through an outbox on the real disk, in memory that doesn't grow."""
from concurrent.futures import ThreadPoolExecutor

from benches import Bench, check_memory_is_flat

# Each has a batch size, enough batches to fill the outbox's buffers, and many more. A batch of 300
# nearly fills a block, so it's the largest whose run has no file.
LOADS = [(10_000, 70, 300), (300, 1_000, 10_000), (1, 20_000, 100_000)]

bench = Bench("main")


def check(load):
    batch_size, few, many = load
    check_memory_is_flat(bench.run(few, batch_size), bench.run(many, batch_size))


with ThreadPoolExecutor() as pool:
    list(pool.map(check, LOADS))
