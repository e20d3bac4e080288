#!/usr/bin/env python3
"""Checks that the built collector starts within its memory limit after a FORGET during a checkpoint.

It needs strace, to slow the disk's syncs.
"""
import os, pathlib, shutil, subprocess, sys, time
sys.dont_write_bytecode = True
from collector import Collector, ask, busy_hour, name, reports_of

SLOW_SYNCS = ["strace", "-D", "-f", "--seccomp-bpf", "-o", os.devnull, "-e", "trace=fsync,fdatasync",
              "-e", "inject=fsync,fdatasync:delay_exit=30000"]

if not shutil.which("strace") or subprocess.run([*SLOW_SYNCS, "true"]).returncode != 0:
    pathlib.Path(os.environ["SKIP_FILE"]).write_text("strace can't slow the disk here")
    sys.exit()


def journal_sizes():
    return [pathlib.Path(f"data/totals.{number}").stat().st_size for number in range(2)]


with Collector(limit_mb=256) as collector:
    end = 1
    while not collector.deliver(reports_of(busy_hour(end - 1))):
        end += 1
    collector.stop()
    backlog = [report for hour in range(end, end + 29) for report in reports_of(busy_hour(hour))]

    sizes = journal_sizes()
    collector.start(wrapper=SLOW_SYNCS)
    while journal_sizes()[sizes.index(min(sizes))] < 0.6 * max(sizes):
        assert collector.log()
        time.sleep(0.002)
    assert ask(f"FORGET BEFORE {name(16)}") == ["forgot hours=16", "END"]
    began = time.monotonic()
    for number, report in enumerate(backlog):
        time.sleep(max(began + number / 1_000 - time.monotonic(), 0))
        collector.post(report)
    time.sleep(5)

    expected = ask("PREFIX 0.0.0.0/0")
    collector.kill()
    collector.start()
    assert ask("PREFIX 0.0.0.0/0") == expected
    print(f"it started in {collector.peak_mb():.0f} MB")
