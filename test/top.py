#!/usr/bin/env python3
"""Asks the built collector for a dozen rankings of a busy week, and checks that others are answered.

PREFIXES sets how many prefixes each hour of the week has. A real busy week has 84,000.
"""
import os, random, sys, time
sys.dont_write_bytecode = True
from collector import Collector, ask, connect, name, next_report, reports_of, v6_flow
from rankings import HISTORY, OPERATORS, Group, check_rankings_at_once

PREFIXES = int(os.environ.get("PREFIXES", 11_200))


def send_busy_week():
    """Returns its groups."""
    rng = random.Random(1)
    week = [[rng.getrandbits(8) for _ in range(PREFIXES)] for _ in range(168)]
    assert not collector.deliver(reports_of(
        [v6_flow(hour, number, size) for hour, sizes in enumerate(week) for number, size in enumerate(sizes)]))
    return [Group(number, sum(sizes), sizes.index(max(sizes)), max(sizes)) for number, sizes in enumerate(zip(*week))]


def be_answered():
    for step in [lambda: not collector.deliver([next_report([])]),
                 lambda: len(ask(f"HOUR {name(5)}")) == PREFIXES,
                 lambda: len(ask(f"TOP 10000 sent {HISTORY} 2400::/44 /48")) == 18]:
        asked = time.monotonic()
        assert step()
        waits.append(time.monotonic() - asked)


with Collector(seconds=300 + PREFIXES / 100) as collector:
    groups, waits = send_busy_week(), []
    began = time.monotonic()
    check_rankings_at_once(groups, be_answered)
    took = time.monotonic() - began
    print(f"{OPERATORS} rankings took {took:.1f} s, and others waited up to {max(waits):.2f} s")
    assert max(waits) < took / 3

    # A shutdown ends the rankings that are under way.
    still_open = [connect(f"TOP 10000 total {HISTORY} ::/0 /48") for _ in range(OPERATORS)]
    time.sleep(0.2)
    collector.stop()
