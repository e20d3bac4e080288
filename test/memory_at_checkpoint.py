#!/usr/bin/env python3
"""Fills the built collector's memory, and checks that a checkpoint still fits in its limit.

In a container, going past the limit gets the collector killed.
"""
import os, sys, time
sys.dont_write_bytecode = True
from collector import LOG, Collector, Report, Router

LIMIT_MB = 48


def fill(collector):
    """Has one router lose every other report, until reports have been refused for a second."""
    sent, last_answer = 0, time.monotonic()
    while not collector.count_refusals() or time.monotonic() < last_answer + 1:
        burst = [Report(7, 2 * number, []) for number in range(sent, sent + 256)]
        sent += len(burst)
        with Router() as router:
            router.post(burst)
            if router.wait_for(burst) != burst:
                last_answer = time.monotonic()


with Collector(LIMIT_MB, seconds=240) as collector:
    fill(collector)

    # The last checkpoint comes as it exits, so its peak can't be read from /proc.
    collector.process.terminate()
    _, collector.process.returncode, usage = os.wait4(collector.process.pid, 0)
    assert collector.process.returncode == 0 and "without a last checkpoint" not in LOG.read_text()
    assert usage.ru_maxrss < LIMIT_MB * 1024, f"it used {usage.ru_maxrss // 1024} MB"
