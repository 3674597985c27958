#!/usr/bin/env python3
"""Holds millions of texts overnight on the real disk, without slowing alerts or filling memory."""
from benches import MAX_MEGABYTES, Bench

MAX_SECONDS_FOR_ALERTS = 5

night = Bench("night")

# With one part, each campaign is in one run. With 30, every long run has them all.
for parts in [1, 30]:
    report = night.run(parts)
    assert report.seconds("later alerts") < MAX_SECONDS_FOR_ALERTS
    assert report.peak_megabytes < MAX_MEGABYTES
