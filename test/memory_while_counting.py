#!/usr/bin/env python3
"""Checks that the built collector refuses reports before it passes its memory limit, and still answers."""
import sys
sys.dont_write_bytecode = True
from collector import Collector, ask, flow, name, reports_of, total_line, v6_flow


def check_one_full_hour():
    """With its memory full it refuses reports, but still answers, and can start again."""
    with Collector(limit_mb=32) as collector:
        total = 0
        for number in range(2_000):
            if collector.deliver(reports_of([v6_flow(0, number << 16 | i) for i in range(1_400)])):
                break
            total += 1_400
        else:
            raise AssertionError("memory never filled")
        assert ask("PREFIX ::/0") == [total_line(0, total)]
        collector.kill()
        collector.start()
        assert len(ask(f"HOUR {name(0)}")) == total > 0


def check_three_late_reports(is_killed):
    with Collector(limit_mb=64) as collector:
        for hour in range(26):
            assert not collector.deliver(reports_of([flow(hour, 2 * i) for i in range(20_000)]))
        refused = collector.deliver(reports_of([flow(hour, 1 + 200 * i) for hour in range(21) for i in range(200)]))
        collector.check_peak_memory()
        if is_killed:
            collector.kill()
            collector.start()
        assert ask(f"FORGET BEFORE {name(20)}") == ["forgot hours=20"]
        assert not collector.deliver(refused)
        assert ask("PREFIX 11.0.0.0/8") == [
            total_line(20, 20_200), *(total_line(hour, 20_000) for hour in range(21, 26))]


check_one_full_hour()
check_three_late_reports(is_killed=False)
check_three_late_reports(is_killed=True)
