#!/usr/bin/env python3
"""Drives the built collector over real sockets, and compares it with totals worked out here.

It sends the largest datagrams, kills the collector again and again under load, and searches all
that the collector wrote for the addresses. REPORTS sets how many reports to send.
"""
import collections, ipaddress, os, random, subprocess, sys, time
sys.dont_write_bytecode = True
from collector import COMMAND, DATA, LOG, Collector, Report, ask, flow_between

REPORTS = int(os.environ.get("REPORTS", 6_000))
HOURS = {60_081: "2027-01-07T09", 60_082: "2027-01-07T10"}
rng = random.Random(1)
os.umask(0)  # So that only the collector can make its files private.


def random_host():
    """Returns an address as it's sent, and its prefix."""
    if rng.random() < 0.7:
        address = ipaddress.IPv4Address(rng.getrandbits(32) | 0x8000_0001)
        return bytes(10) + b"\xff\xff" + address.packed, str(ipaddress.ip_network((address, 24), False))
    address = ipaddress.IPv6Address(0x24 << 120 | rng.getrandbits(120))
    return address.packed, str(ipaddress.ip_network((address, 48), False))


hosts = [random_host() for _ in range(REPORTS * 4)]
expected = {hour: collections.defaultdict(lambda: [0, 0]) for hour in HOURS}


def make_report(exporter, sequence, flow_count):
    flows = []
    for _ in range(flow_count):
        (source, sender), (destination, receiver) = rng.choices(hosts, k=2)
        size, hour = rng.getrandbits(rng.choice([12, 30, 64])), rng.choice(list(HOURS))
        flows.append(flow_between(source, destination, size, hour, rng.randrange(3_600)))
        expected[hour][sender][0] += size
        expected[hour][receiver][1] += size
    return Report(exporter, sequence, flows)


def sometimes_crash():
    global crashes
    if rng.random() < 1_000 / REPORTS:
        time.sleep(rng.random() * 0.03)
        collector.kill()
        collector.start()
        crashes += 1


def check_totals():
    for hour, name in HOURS.items():
        lines = [f"{prefix} sent={s} received={r}" for prefix, (s, r) in expected[hour].items()]
        assert sorted(ask(f"HOUR {name}")) == sorted(lines), f"wrong totals for {name}"
    for block, mark in [("0.0.0.0/0", "."), ("::/0", ":")]:
        lines = []
        for hour, name in HOURS.items():
            sent, received = zip(*(t for prefix, t in expected[hour].items() if mark in prefix))
            lines.append(f"{name} sent={sum(sent)} received={sum(received)}")
        assert ask(f"PREFIX {block}") == lines, f"wrong totals for {block}"
    assert ask("GAPS 0") == ["first=5 last=5"]


def check_no_address_is_written():
    written = b"".join(path.read_bytes() for path in [*DATA.iterdir(), LOG])
    assert b"127.0.0.1" not in written
    for packed, _ in hosts[:200]:
        address = ipaddress.IPv6Address(packed)
        for trace in [packed[8:], packed[8:][::-1], str(address.ipv4_mapped or address).encode()]:
            assert trace not in written, f"{address} was written"


def check_data_is_private():
    for path in [DATA, *DATA.iterdir()]:
        assert path.stat().st_mode & 0o077 == 0, f"{path} is open to other users"


# 33 flows fit in an Ethernet frame, and 1,488 in the largest datagram.
reports = [make_report(i % 4, i // 4, 33) for i in range(REPORTS) if i != 20]
largest = [make_report(9, i, 1_488) for i in range(3)]
crashes = 0
with Collector(seconds=120 + REPORTS / 100) as collector:
    assert subprocess.run(COMMAND, capture_output=True, timeout=60).returncode == 3, "data in use"
    assert not collector.deliver(largest)
    assert not collector.deliver(reports, at_once=125, after_posting=sometimes_crash)
    assert crashes > 0
    assert not collector.deliver(reports[::5] + largest, at_once=125)
    assert set(collector.last_statuses.values()) == {1}, "a report was forgotten"
    check_totals()
    check_no_address_is_written()
    check_data_is_private()

    collector.stop()
    collector.start()
    check_totals()
    check_no_address_is_written()
