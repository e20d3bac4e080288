#!/usr/bin/env python3
"""Checks that the built collector keeps to its memory limit through drawn flows, drops and restarts.

SEEDS sets which histories are drawn, as in SEEDS="7 8 9", and LIMIT_MB the limit that they have.
"""
import collections, itertools, os, random, sys
sys.dont_write_bytecode = True
from collector import Collector, ask, flow, hour_of, name, reports_of, total_line

SEEDS = os.environ.get("SEEDS", "5 9 10").split()
LIMIT_MB = int(os.environ.get("LIMIT_MB", 64))


class History:
    """Sends drawn flows, and keeps count of those that each hour should show."""

    def __init__(self, collector, seed):
        self.collector, self.rng = collector, random.Random(seed)
        self.totals, self.first_kept, self.end = collections.Counter(), 0, 0

    def deliver(self, reports):
        refused = self.collector.deliver(reports)
        for report in reports:
            if report not in refused:
                self.totals.update(hour_of(each) for each in report.flows)
        return refused

    def draw_slots(self, first, size):
        return [(self.rng.randrange(first, self.end), self.rng.randrange(1 << 20)) for _ in range(size)]

    def fill(self):
        """Sends new hours, in ascending, descending or no order, until there's no room."""
        order, hours_at_once = self.rng.choice([1, 1, -1, None]), self.rng.choice([1, 5, 100])
        while True:
            first, self.end = self.end, self.end + hours_at_once
            slots = self.draw_slots(first, 400 * LIMIT_MB)
            if self.deliver(reports_of([flow(*slot) for slot in (sorted(slots)[::order] if order else slots)])):
                break
        assert self.collector.peak_mb() > 0.65 * LIMIT_MB, "it refused reports while it had room"

    def send_late_flows(self):
        """Spreads them over all of the hours. Returns the reports that there was no room for."""
        size = self.rng.choice([200, 1_400, 4_200])
        for _ in range(20):
            if refused := self.deliver(reports_of([flow(*slot) for slot in self.draw_slots(self.first_kept, size)])):
                return refused
        return []

    def forget(self, share):
        """Drops the earliest hours, until that share of the flows has gone."""
        hours = [hour for hour in sorted(self.totals) if hour >= self.first_kept]
        sums = list(itertools.accumulate(self.totals[hour] for hour in hours))
        count = 1 + sum(total < share * sums[-1] for total in sums)
        self.first_kept = hours[count - 1] + 1
        assert ask(f"FORGET BEFORE {name(self.first_kept)}") == [f"forgot hours={count}"]

    def check_totals(self):
        lines = [total_line(hour, size) for hour, size in sorted(self.totals.items()) if hour >= self.first_kept]
        assert ask("PREFIX 0.0.0.0/0") == lines


def check_drawn_history(seed):
    """However it fills up, a refused report changes nothing, and counts once FORGET has made room."""
    print(f"seed {seed}", flush=True)
    with Collector(LIMIT_MB) as collector:
        history = History(collector, seed)
        for _ in range(2):
            history.fill()
            history.forget(history.rng.uniform(0.01, 0.3))
            if history.rng.random() < 0.5:
                collector.stop()
                collector.start()
            refused = history.send_late_flows()
            history.check_totals()
            collector.kill()
            collector.start()
            history.check_totals()
            history.forget(0.7)
            assert not history.deliver(refused)
            history.check_totals()


for each_seed in SEEDS:
    check_drawn_history(each_seed)
