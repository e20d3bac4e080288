#!/usr/bin/env python3
"""Checks that the built collector stays within its memory limit, and answers FORGET there."""
import sys
sys.dont_write_bytecode = True
from collector import Collector, ask, flow, name, reports_of, total_line


def check_three_late_reports(is_killed):
    with Collector(limit_mb=64) as collector:
        for hour in range(26):
            assert not collector.deliver(reports_of([flow(hour, 2 * i) for i in range(20_000)]))
        refused = collector.deliver(reports_of([flow(hour, 1 + 200 * i) for hour in range(21) for i in range(200)]))
        collector.check_peak_memory()
        if is_killed:
            collector.kill()
            collector.start()
        assert ask(f"FORGET BEFORE {name(20)}") == ["forgot hours=20", "END"]
        assert not collector.deliver(refused)
        assert ask("PREFIX 11.0.0.0/8") == [
            total_line(20, 20_200), *(total_line(hour, 20_000) for hour in range(21, 26)), "END"]


check_three_late_reports(is_killed=False)
check_three_late_reports(is_killed=True)
