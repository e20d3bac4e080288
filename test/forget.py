#!/usr/bin/env python3
"""Has the built collector drop a busy week, and checks that others are answered and the disk is freed.

PREFIXES sets how many prefixes each hour of the week has. A real busy week has 84,000.
"""
import concurrent.futures, os, sys, time
sys.dont_write_bytecode = True
from collector import Collector, ask, bytes_on_disk, name, next_report, reports_of, total_line, v6_hour

PREFIXES = int(os.environ.get("PREFIXES", 11_200))


def keep_asking(step):
    while time.monotonic() < began + 1 or not reply.done():
        asked = time.monotonic()
        assert step()
        waits.append(time.monotonic() - asked)


def forget():
    time.sleep(0.3)
    asked = time.monotonic()
    assert ask(f"FORGET BEFORE {name(168)}") == ["forgot hours=168"]
    return time.monotonic() - asked


with Collector(seconds=300 + PREFIXES / 100) as collector:
    for hour in range(169):
        assert not collector.deliver(reports_of(v6_hour(hour, PREFIXES)))
    before, waits = bytes_on_disk(), []

    with concurrent.futures.ThreadPoolExecutor(3) as pool:
        began, reply = time.monotonic(), pool.submit(forget)
        list(pool.map(keep_asking, [lambda: not collector.deliver([next_report([])]),
                                    lambda: len(ask("EXPORTERS")) == 1]))
    print(f"FORGET took {reply.result():.2f} s, and others waited up to {max(waits):.2f} s")
    assert max(waits) < 5

    collector.stop()
    assert bytes_on_disk() < before / 50
    collector.start()
    assert ask("PREFIX ::/0") == [total_line(168, PREFIXES)]
