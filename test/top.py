#!/usr/bin/env python3
"""Asks the built collector for rankings: of a busy week, and with its memory full.

PREFIXES sets how many prefixes each hour of the week has. A real busy week has 84,000.
"""
import os, random, sys, time
sys.dont_write_bytecode = True
from collector import FLOWS_PER_REPORT, Collector, ask, connect, name, next_report, reports_of, v6_flow
from rankings import HISTORY, OPERATORS, Group, check_rankings_at_once

PREFIXES = int(os.environ.get("PREFIXES", 11_200))


def send_busy_week():
    """Returns its groups."""
    rng = random.Random(1)
    week = [[rng.getrandbits(8) for _ in range(PREFIXES)] for _ in range(168)]
    assert not collector.deliver(reports_of(
        [v6_flow(hour, number, size) for hour, sizes in enumerate(week) for number, size in enumerate(sizes)]))
    return [Group(number, sum(sizes), sizes.index(max(sizes)), max(sizes)) for number, sizes in enumerate(zip(*week))]


def be_answered():
    for step in [lambda: not collector.deliver([next_report([])]),
                 lambda: len(ask(f"HOUR {name(5)}")) == PREFIXES,
                 lambda: len(ask(f"TOP 10000 sent {HISTORY} 2400::/44 /48")) == 18]:
        asked = time.monotonic()
        assert step()
        waits.append(time.monotonic() - asked)


with Collector(seconds=300 + PREFIXES / 100) as collector:
    groups, waits = send_busy_week(), []
    began = time.monotonic()
    check_rankings_at_once(groups, be_answered)
    took = time.monotonic() - began
    print(f"{OPERATORS} rankings took {took:.1f} s, and others waited up to {max(waits):.2f} s")
    assert max(waits) < took / 3

    # A shutdown ends the rankings that are under way.
    still_open = [connect(f"TOP 10000 total {HISTORY} ::/0 /48") for _ in range(OPERATORS)]
    time.sleep(0.2)
    collector.stop()


def check_full_memory(hour_of):
    """Every prefix is new, so there are as many groups as the memory can hold totals."""
    with Collector(limit_mb=32, seconds=300) as collector:
        groups, refused = {}, []  # Each report's groups, by its sequence number.

        def new_report():
            first = len(groups) * FLOWS_PER_REPORT
            added = [Group(n, n % 999, hour_of(n), n % 999) for n in range(first, first + FLOWS_PER_REPORT)]
            report = next_report([v6_flow(group.peak, group.number, group.size) for group in added])
            groups[report.sequence] = added
            return report

        while not refused:
            refused = collector.deliver([new_report() for _ in range(3)])
        for report in refused:
            del groups[report.sequence]
        check_rankings_at_once([group for added in groups.values() for group in added])


check_full_memory(lambda number: 0)
check_full_memory(lambda number: number)  # More hours than a ranking has cursors.
