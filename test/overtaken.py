#!/usr/bin/env python3
"""Has a FORGET arrive while the built collector is adding up busy hours for PREFIX."""
import sys, time
sys.dont_write_bytecode = True
from collector import BUSY, Collector, ask, busy_hour, connect, name, read_reply, reports_of, total_line

with Collector() as collector:
    for hour in range(48):
        assert not collector.deliver(reports_of(busy_hour(hour)))
    lines = [total_line(hour, BUSY) for hour in range(48)]
    began = time.monotonic()
    assert ask("PREFIX 0.0.0.0/0") == lines
    took = time.monotonic() - began

    connection = connect("PREFIX 0.0.0.0/0")
    time.sleep(took / 5)
    assert ask(f"FORGET BEFORE {name(40)}") == ["forgot hours=40"]
    reply = read_reply(connection)
    assert reply in [lines, lines[40:]], f"it has {len(reply) - 1} hours"
