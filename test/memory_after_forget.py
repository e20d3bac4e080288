#!/usr/bin/env python3
"""Checks that the built collector answers FORGET with its memory full, and uses the room again."""
import sys
sys.dont_write_bytecode = True
from collector import Collector, ask, name, reports_of, total_line, v6_hour


def hour_of_reports(hour):
    return reports_of(v6_hour(hour, 20_000))


def check_hours(first, end):
    assert ask("PREFIX ::/0") == [total_line(hour, 20_000) for hour in range(first, end)]


# It's filled twice, to show that all the room comes back.
with Collector(limit_mb=64, seconds=300) as collector:
    first, hour, room = 0, 0, []
    for _ in range(2):
        while not (refused := collector.deliver(hour_of_reports(hour))):
            hour += 1
        room.append(hour - first)
        partial = ask(f"HOUR {name(hour)}")
        assert ask(f"FORGET BEFORE {name(hour)}") == [f"forgot hours={hour - first}"]
        assert ask(f"HOUR {name(hour)}") == partial

        assert not collector.deliver(refused)
        for later in range(hour + 1, hour + 6):
            assert not collector.deliver(hour_of_reports(later))
        first, hour = hour, hour + 6
        check_hours(first, hour)
    assert room[1] >= 0.8 * room[0], f"it had room for {room} hours"

    collector.kill()
    collector.start()
    check_hours(first, hour)
    assert not collector.deliver(hour_of_reports(hour))
