#!/usr/bin/env python3
"""Checks that the built collector starts within its memory limit, whatever journal it was left with.

One check needs strace, to slow the disk's syncs.
"""
import os, pathlib, random, shutil, subprocess, sys, time
sys.dont_write_bytecode = True
from collector import DATA, Collector, Router, ask, busy_hour, flow, name, reports_of

SLOW_SYNCS = ["strace", "-D", "-f", "--seccomp-bpf", "-o", os.devnull, "-e", "trace=fsync,fdatasync",
              "-e", "inject=fsync,fdatasync:delay_exit=30000"]


def check_restart(collector):
    expected = ask("PREFIX 0.0.0.0/0")
    collector.kill()
    collector.start()
    assert ask("PREFIX 0.0.0.0/0") == expected
    print(f"it started in {collector.peak_mb():.0f} MB of {collector.limit_mb}", flush=True)


def check_scattered_flows_after_a_checkpoint():
    """A checkpoint comes back with no spare room in its blocks, so the later flows split them all."""
    with Collector(limit_mb=256) as collector:
        rng, span = random.Random(1), 1_740_800
        for first, step in [(0, 2), (2, 4), (4, 8)]:  # This leaves the blocks evenly filled.
            assert not collector.deliver(reports_of([flow(0, 8 * n) for n in range(first, span, step)]))
        while not collector.deliver(reports_of([flow(0, 8 * rng.randrange(span) + 1) for _ in range(4_200)])):
            pass
        check_restart(collector)
        assert ask(f"FORGET BEFORE {name(1)}") == ["forgot hours=1"]


def journal_sizes():
    return [(DATA / f"totals.{number}").stat().st_size for number in range(2)]


def check_forget_during_a_checkpoint():
    with Collector(limit_mb=256) as collector:
        end = 1
        while not collector.deliver(reports_of(busy_hour(end - 1))):
            end += 1
        collector.stop()
        backlog = [report for hour in range(end, end + 29) for report in reports_of(busy_hour(hour))]

        sizes = journal_sizes()
        collector.start(wrapper=SLOW_SYNCS)
        while journal_sizes()[sizes.index(min(sizes))] < 0.6 * max(sizes):
            assert collector.log()
            time.sleep(0.002)
        assert ask(f"FORGET BEFORE {name(16)}") == ["forgot hours=16"]
        began = time.monotonic()
        with Router() as router:
            for number, report in enumerate(backlog):
                time.sleep(max(began + number / 1_000 - time.monotonic(), 0))
                router.post([report])
            time.sleep(5)
        check_restart(collector)


check_scattered_flows_after_a_checkpoint()
if shutil.which("strace") and subprocess.run([*SLOW_SYNCS, "true"]).returncode == 0:
    check_forget_during_a_checkpoint()
else:
    pathlib.Path(os.environ["SKIP_FILE"]).write_text("strace can't slow the disk here")
