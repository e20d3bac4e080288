#!/usr/bin/env python3
"""Has the built collector drop old hours: with its memory full, and a busy week of them.

PREFIXES sets how many prefixes each hour of the week has. A real busy week has 84,000.
"""
import concurrent.futures, os, sys, time
sys.dont_write_bytecode = True
from collector import Collector, ask, bytes_on_disk, name, next_report, reports_of, total_line, v6_hour

PREFIXES = int(os.environ.get("PREFIXES", 11_200))


def hour_of_reports(hour):
    return reports_of(v6_hour(hour, 20_000))


def check_hours(first, end):
    assert ask("PREFIX ::/0") == [total_line(hour, 20_000) for hour in range(first, end)]


# It's filled twice, to show that all the room comes back.
with Collector(limit_mb=64, seconds=300) as collector:
    first, hour, room = 0, 0, []
    for _ in range(2):
        while not (refused := collector.deliver(hour_of_reports(hour))):
            hour += 1
        room.append(hour - first)
        partial = ask(f"HOUR {name(hour)}")
        assert ask(f"FORGET BEFORE {name(hour)}") == [f"forgot hours={hour - first}"]
        assert ask(f"HOUR {name(hour)}") == partial

        assert not collector.deliver(refused)
        for later in range(hour + 1, hour + 6):
            assert not collector.deliver(hour_of_reports(later))
        first, hour = hour, hour + 6
        check_hours(first, hour)
    assert room[1] >= 0.8 * room[0], f"it had room for {room} hours"

    collector.kill()
    collector.start()
    check_hours(first, hour)
    assert not collector.deliver(hour_of_reports(hour))


def keep_asking(step):
    while time.monotonic() < began + 1 or not reply.done():
        asked = time.monotonic()
        assert step()
        waits.append(time.monotonic() - asked)


def forget():
    time.sleep(0.3)
    asked = time.monotonic()
    assert ask(f"FORGET BEFORE {name(168)}") == ["forgot hours=168"]
    return time.monotonic() - asked


with Collector(seconds=300 + PREFIXES / 100) as collector:
    for hour in range(169):
        assert not collector.deliver(reports_of(v6_hour(hour, PREFIXES)))
    before, waits = bytes_on_disk(), []

    with concurrent.futures.ThreadPoolExecutor(3) as pool:
        began, reply = time.monotonic(), pool.submit(forget)
        list(pool.map(keep_asking, [lambda: not collector.deliver([next_report([])]),
                                    lambda: len(ask("EXPORTERS")) == 1]))
    print(f"FORGET took {reply.result():.2f} s, and others waited up to {max(waits):.2f} s")
    assert max(waits) < 5

    collector.stop()
    assert bytes_on_disk() < before / 50
    collector.start()
    assert ask("PREFIX ::/0") == [total_line(168, PREFIXES)]
