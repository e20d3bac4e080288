#!/usr/bin/env python3
"""Drives the built collector over real sockets, and compares it with totals worked out here.

It sends the largest datagrams, kills the collector again and again under load, and searches all
that the collector wrote for the addresses. Then it fills the collector's memory. REPORTS sets how
many reports to send.
"""
import collections, ipaddress, os, pathlib, random, shutil, socket, struct, subprocess, time

PORT = int(os.environ["PORT"])
REPORTS = int(os.environ.get("REPORTS", 6_000))
HOURS = {1_799_312_400: "2027-01-07T09", 1_799_316_000: "2027-01-07T10"}
COMMAND = [os.environ["PROGRAM"], "--listen", f"127.0.0.1:{PORT}", "--query-port", str(PORT + 1),
           "--data", "data"]
rng = random.Random(1)
os.umask(0)  # So that only the collector can make its files private.


def start(**environment):
    with open("log", "ab") as log:
        server = subprocess.Popen(COMMAND, stdout=log, stderr=log, env={**os.environ, **environment})
    for _ in range(3_000):
        assert server.poll() is None, pathlib.Path("log").read_text()
        try:
            socket.create_connection(("127.0.0.1", PORT + 1)).close()
            return server
        except ConnectionRefusedError:
            time.sleep(0.02)
    server.kill()
    raise AssertionError("the collector didn't start")


def ask(command):
    with socket.create_connection(("127.0.0.1", PORT + 1), timeout=60) as connection:
        connection.sendall(f"{command}\n".encode())
        lines = []
        for line in connection.makefile():
            if line == "END\n":
                return lines
            assert not line.startswith("ERR"), line
            lines.append(line.rstrip())
    raise AssertionError("the reply was cut short")


def random_host():
    """Returns an address as it's sent, and its prefix."""
    if rng.random() < 0.7:
        address = ipaddress.IPv4Address(rng.getrandbits(32) | 0x8000_0001)
        return bytes(10) + b"\xff\xff" + address.packed, str(ipaddress.ip_network((address, 24), False))
    address = ipaddress.IPv6Address(0x24 << 120 | rng.getrandbits(120))
    return address.packed, str(ipaddress.ip_network((address, 48), False))


hosts = [random_host() for _ in range(REPORTS * 4)]
expected = {hour: collections.defaultdict(lambda: [0, 0]) for hour in HOURS}


def make_report(exporter, sequence, flow_count):
    datagram = bytearray(struct.pack(">4sHQH", b"FLO1", exporter, sequence, flow_count))
    for _ in range(flow_count):
        (source, sender), (destination, receiver) = rng.choices(hosts, k=2)
        size, hour = rng.getrandbits(rng.choice([12, 30, 64])), rng.choice(list(HOURS))
        datagram += source + destination + struct.pack(">QI", size, hour + rng.randrange(3_600))
        expected[hour][sender][0] += size
        expected[hour][receiver][1] += size
    return (exporter, sequence), datagram


def deliver(reports, on_burst=lambda: None):
    """Sends the reports as a router does, until each is acknowledged. Returns their statuses."""
    statuses, waiting = {}, collections.deque(reports)
    with socket.socket(socket.AF_INET, socket.SOCK_DGRAM) as router:
        router.settimeout(0.3)
        while waiting:
            assert time.monotonic() < deadline, "the reports weren't acknowledged in time"
            burst = dict(waiting.popleft() for _ in range(min(125, len(waiting))))
            for datagram in burst.values():
                router.sendto(datagram, ("127.0.0.1", PORT))
            on_burst()
            try:
                while burst:
                    magic, exporter, sequence, status = struct.unpack(">4sHQB", router.recv(99))
                    assert magic == b"FLA1"
                    statuses.setdefault((exporter, sequence), status)
                    burst.pop((exporter, sequence), None)
            except TimeoutError:
                waiting.extend(burst.items())
    return statuses


def sometimes_crash():
    global server, crashes
    if rng.random() < 1_000 / REPORTS:
        time.sleep(rng.random() * 0.03)
        server.kill()
        server.wait()
        server, crashes = start(), crashes + 1


def check_totals():
    for hour, name in HOURS.items():
        lines = [f"{prefix} sent={s} received={r}" for prefix, (s, r) in expected[hour].items()]
        assert sorted(ask(f"HOUR {name}")) == sorted(lines), f"wrong totals for {name}"
    for block, mark in [("0.0.0.0/0", "."), ("::/0", ":")]:
        lines = []
        for hour, name in HOURS.items():
            sent, received = zip(*(t for prefix, t in expected[hour].items() if mark in prefix))
            lines.append(f"{name} sent={sum(sent)} received={sum(received)}")
        assert ask(f"PREFIX {block}") == lines, f"wrong totals for {block}"
    assert ask("GAPS 0") == ["first=5 last=5"]


def check_no_address_is_written():
    written = b"".join(path.read_bytes() for path in [*pathlib.Path("data").iterdir(), pathlib.Path("log")])
    assert b"127.0.0.1" not in written
    for packed, _ in hosts[:200]:
        address = ipaddress.IPv6Address(packed)
        for trace in [packed[8:], packed[8:][::-1], str(address.ipv4_mapped or address).encode()]:
            assert trace not in written, f"{address} was written"


def check_data_is_private():
    for path in [pathlib.Path("data"), *pathlib.Path("data").iterdir()]:
        assert path.stat().st_mode & 0o077 == 0, f"{path} is open to other users"


def fill_memory():
    """Sends flows with new prefixes until a report isn't acknowledged, and returns how many were."""
    with socket.socket(socket.AF_INET, socket.SOCK_DGRAM) as router:
        router.settimeout(1)
        for sequence in range(2_000):
            flows = [2 * (0x24 << 120 | sequence << 96 | i << 80).to_bytes(16, "big") + struct.pack(">QI", 1, 0)
                     for i in range(1_400)]
            datagram = struct.pack(">4sHQH", b"FLO1", 100, sequence, len(flows)) + b"".join(flows)
            while True:
                router.sendto(datagram, ("127.0.0.1", PORT))
                try:
                    if struct.unpack(">4sHQB", router.recv(99))[2] == sequence:
                        break
                except TimeoutError:
                    assert server.poll() is None and time.monotonic() < deadline
                    if "out of memory" in pathlib.Path("log").read_text():
                        return sequence * len(flows)
    raise AssertionError("memory never filled")


# 33 flows fit in an Ethernet frame, and 1,488 in the largest datagram.
reports = [make_report(i % 4, i // 4, 33) for i in range(REPORTS) if i != 20]
largest = [make_report(9, i, 1_488) for i in range(3)]
deadline = time.monotonic() + 120 + REPORTS / 100
server, crashes = start(), 0
try:
    assert subprocess.run(COMMAND, capture_output=True, timeout=60).returncode == 3, "data in use"
    deliver(largest)
    deliver(reports, sometimes_crash)
    assert crashes > 0
    assert set(deliver(reports[::5] + largest).values()) == {1}, "a report was forgotten"
    check_totals()
    check_no_address_is_written()
    check_data_is_private()

    server.terminate()
    assert server.wait(timeout=60) == 0
    server = start()
    check_totals()
    check_no_address_is_written()

    # With its memory full it refuses reports, but still answers, and can start again.
    server.kill()
    server.wait()
    shutil.rmtree("data")
    server = start(STET_MEMORY="32M")
    total = fill_memory()
    assert ask("PREFIX ::/0") == [f"1970-01-01T00 sent={total} received={total}"]
    server.kill()
    server.wait()
    server = start(STET_MEMORY="32M")
    assert len(ask("HOUR 1970-01-01T00")) == total > 0
finally:
    server.kill()
    server.wait()
