#!/usr/bin/env python3
"""Measures the figures in README.md's "Speed and memory". Run it in an empty folder, with the built
collector's path in PROGRAM and a free port in PORT.

It takes several minutes, 8 GB of memory and 6 GB of disk. DAYS=0 leaves out the largest part.
"""
import os, pathlib, random, sys, time
sys.dont_write_bytecode = True
sys.path.insert(0, str(pathlib.Path(__file__).resolve().parent.parent / "test"))
from collector import (BUSY, LOG, Collector, ask, bytes_on_disk, flow, flow_between, name, reports_of,
                       v4_address, v6_address)

DAYS = int(os.environ.get("DAYS", 30))
WEEK = 168
EARLIEST_HOUR = -439_728  # 1970-01-01T00


def send_busy_hours(collector, count):
    """In each hour, every prefix sends one flow and receives one, in no order. Three in ten are IPv6."""
    rng = random.Random(1)
    hosts = [v6_address(number) if number % 10 < 3 else v4_address(number) for number in range(BUSY)]
    talks = [(source, destination, rng.getrandbits(30))
             for source, destination in zip(rng.sample(hosts, BUSY), rng.sample(hosts, BUSY))]
    for hour in range(count):
        assert not collector.deliver(reports_of([flow_between(*talk, hour) for talk in talks]))


def measure(what, work):
    began = time.monotonic()
    outcome = work()
    print(f"{what} took {time.monotonic() - began:.2f} s", flush=True)
    return outcome


def measure_busy_week():
    with Collector() as collector:
        flows = WEEK * BUSY
        measure("sending a busy week", lambda: send_busy_hours(collector, WEEK))
        print(f"it counted {flows / collector.processor_seconds():,.0f} flows for each second of processor time")
        memory = collector.peak_mb() * 2**20
        collector.stop()
        print(f"a total takes {memory / flows:.0f} bytes of memory, and {bytes_on_disk() / flows:.0f} of disk")

        measure("starting with it", collector.start)
        time.sleep(15)  # For the checkpoint that follows a start.
        measure("ranking it", lambda: ask(f"TOP 20 total {name(0)} {name(WEEK - 1)} 0.0.0.0/0 /24"))
        assert measure("dropping it", lambda: ask(f"FORGET BEFORE {name(WEEK)}")) == [f"forgot hours={WEEK}"]


def measure_small_hours(count):
    with Collector() as collector:
        end = EARLIEST_HOUR + count
        assert not collector.deliver(reports_of([flow(hour, 0) for hour in range(EARLIEST_HOUR, end)]))
        reply = measure(f"dropping {count:,} small hours", lambda: ask(f"FORGET BEFORE {name(end)}"))
        assert reply == [f"forgot hours={count}"]


def measure_last_checkpoint():
    with Collector(seconds=2_000) as collector:
        send_busy_hours(collector, 24 * DAYS)
        measure(f"stopping with {DAYS} busy days", collector.stop)
        if "without a last checkpoint" in LOG.read_text():
            print("its checkpoint was left for the next start")


measure_busy_week()
measure_small_hours(499_000)
if DAYS:
    measure_last_checkpoint()
