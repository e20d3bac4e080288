#!/usr/bin/env python3
"""Fills the built collector's memory, and checks that a dozen rankings still fit in its limit."""
import sys
sys.dont_write_bytecode = True
from collector import FLOWS_PER_REPORT, Collector, next_report, v6_flow
from rankings import Group, check_rankings_at_once


def check_full_memory(hour_of):
    """Every prefix is new, so there are as many groups as the memory can hold totals."""
    with Collector(limit_mb=32, seconds=300) as collector:
        groups, refused = {}, []  # Each report's groups, by its sequence number.

        def new_report():
            first = len(groups) * FLOWS_PER_REPORT
            added = [Group(n, n % 999, hour_of(n), n % 999) for n in range(first, first + FLOWS_PER_REPORT)]
            report = next_report([v6_flow(group.peak, group.number, group.size) for group in added])
            groups[report.sequence] = added
            return report

        while not refused:
            refused = collector.deliver([new_report() for _ in range(3)])
        for report in refused:
            del groups[report.sequence]
        check_rankings_at_once([group for added in groups.values() for group in added])


check_full_memory(lambda number: 0)
check_full_memory(lambda number: number)  # More hours than a ranking has cursors.
