#!/usr/bin/env python3
"""Reuses a thousand ids daily for a month on the real disk, in memory that doesn't grow."""
from benches import Bench, check_memory_is_flat

daily = Bench("daily")
check_memory_is_flat(daily.run(5), daily.run(30))
