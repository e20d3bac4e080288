#!/usr/bin/env python3
"""Asks the built collector for rankings: of a busy week, and with its memory full.

PREFIXES sets how many prefixes each hour of the week has. A real busy week has 84,000.
"""
import concurrent.futures, datetime, ipaddress, os, pathlib, random, re, shutil, socket, struct
import subprocess, time

PORT = int(os.environ["PORT"])
PREFIXES = int(os.environ.get("PREFIXES", 11_200))
LIMIT_MB = 32
OPERATORS = 12
HISTORY = "1970-01-01T00 2106-02-07T06"
deadline = time.monotonic() + 300 + PREFIXES / 100
rng = random.Random(1)
router = socket.socket(socket.AF_INET, socket.SOCK_DGRAM)
router.settimeout(1)
operators = concurrent.futures.ThreadPoolExecutor(OPERATORS)


def has_logged(text):
    log = pathlib.Path("log").read_text()
    assert server.poll() is None and time.monotonic() < deadline, log
    return text in log


def start(**environment):
    global server
    shutil.rmtree("data", ignore_errors=True)
    command = [os.environ["PROGRAM"], "--listen", f"127.0.0.1:{PORT}", "--query-port", str(PORT + 1),
               "--data", "data"]
    with open("log", "wb") as log:
        server = subprocess.Popen(command, stderr=log, env={**os.environ, **environment})
    while not has_logged("ready"):
        time.sleep(0.02)


def stop():
    server.kill()
    server.wait()


def ask(command):
    with socket.create_connection(("127.0.0.1", PORT + 1), timeout=300) as connection:
        connection.sendall(f"{command}\n".encode())
        lines = []
        for line in connection.makefile():
            if line == "END\n":
                return lines
            assert not line.startswith("ERR"), line
            lines.append(line.rstrip())
    raise AssertionError("the reply was cut short")


def take_acknowledgments(waiting):
    try:
        while waiting:
            waiting.pop(struct.unpack(">4sHQB", router.recv(99))[2], None)
    except TimeoutError:
        pass


def deliver(reports):
    """Sends each list of flows, by its sequence number. Returns those that memory had no room for."""
    waiting = dict(reports)
    while waiting:
        for sequence, flows in waiting.items():
            header = struct.pack(">4sHQH", b"FLO1", 7, sequence, len(flows))
            router.sendto(header + b"".join(flows), ("127.0.0.1", PORT))
        take_acknowledgments(waiting)
        if waiting and has_logged("out of memory"):
            ask("EXPORTERS")  # This waits for the disk, so a slow report isn't taken for a refused one.
            take_acknowledgments(waiting)
            break
    return waiting


def flow(number, size, hour):
    """A flow inside one /48."""
    return 2 * (0x24 << 120 | number << 80).to_bytes(16, "big") + struct.pack(">QI", size, 3_600 * hour)


def expected_reply(groups, count):
    """Each group is (number, bytes each way, peak hour, bytes each way in that hour)."""
    ranked = sorted(groups, key=lambda group: (-group[1], group[0]))
    whole, rest = (sum(group[1] for group in part) for part in (ranked, ranked[count:]))
    lines = []
    for number, size, peak, peak_size in ranked[:count]:
        hour = datetime.datetime(1970, 1, 1) + datetime.timedelta(hours=peak)
        tenths = 1_000 * size // whole
        lines.append(f"{ipaddress.IPv6Address(0x24 << 120 | number << 80)}/48 sent={size} received={size} "
                     f"share={tenths // 10}.{tenths % 10}% peak={hour:%Y-%m-%dT%H} peak_bytes={2 * peak_size}")
    return lines + [f"rest groups={len(ranked[count:])} sent={rest} received={rest}",
                    f"all groups={len(ranked)} sent={whole} received={whole}"]


def ask_at_once(groups, meanwhile=lambda: time.sleep(0.02)):
    counts = [20, 10_000, 10_000] * (OPERATORS // 3)
    replies = [operators.submit(ask, f"TOP {count} total {HISTORY} ::/0 /48") for count in counts]
    while not all(reply.done() for reply in replies):
        meanwhile()
    expected = {count: expected_reply(groups, count) for count in set(counts)}
    for count, reply in zip(counts, replies):
        assert reply.result() == expected[count], f"wrong reply to TOP {count}"


def check_busy_week():
    start()
    groups = [[number, 0, 0, -1] for number in range(PREFIXES)]
    reports, sequence = {}, 0
    for hour in range(168):
        for first in range(0, PREFIXES, 1_400):
            sequence += 1
            reports[sequence] = []
            for group in groups[first:first + 1_400]:
                size = rng.getrandbits(8)
                reports[sequence].append(flow(group[0], size, hour))
                group[1] += size
                if size > group[3]:
                    group[2:] = hour, size
            if len(reports) == 3:
                assert not deliver(reports)
                reports = {}
    assert not deliver(reports)

    waits = []

    def be_answered():
        nonlocal sequence
        sequence += 1
        for step in [lambda: not deliver({sequence: []}),
                     lambda: len(ask("HOUR 1970-01-01T05")) == PREFIXES,
                     lambda: len(ask(f"TOP 10000 sent {HISTORY} 2400::/44 /48")) == 18]:
            began = time.monotonic()
            assert step()
            waits.append(time.monotonic() - began)

    began = time.monotonic()
    ask_at_once(groups, be_answered)
    took = time.monotonic() - began
    print(f"{OPERATORS} rankings took {took:.1f} s, and others waited up to {max(waits):.2f} s")
    assert max(waits) < took / 3

    # A shutdown ends the rankings that are under way.
    for _ in range(OPERATORS):
        operators.submit(ask, f"TOP 10000 total {HISTORY} ::/0 /48")
    time.sleep(0.2)
    server.terminate()
    assert server.wait(timeout=60) == 0


def check_full_memory(hour_of):
    """Every prefix is new, so there are as many groups as the memory can hold totals."""
    start(STET_MEMORY=f"{LIMIT_MB}M")
    groups, refused = [], {}
    while not refused:
        first = len(groups) // 1_400
        added = {sequence: [(n, n % 999, hour_of(n), n % 999) for n in range(1_400 * sequence, 1_400 * (sequence + 1))]
                 for sequence in range(first, first + 3)}
        refused = deliver({sequence: [flow(*group[:3]) for group in new] for sequence, new in added.items()})
        groups += [group for sequence, new in added.items() if sequence not in refused for group in new]
    ask_at_once(groups)
    peak = int(re.search(r"VmHWM:\s+(\d+)", pathlib.Path(f"/proc/{server.pid}/status").read_text())[1])
    assert peak < LIMIT_MB * 1024, f"it used {peak // 1024} MB"
    stop()


server = None
try:
    check_busy_week()
    check_full_memory(lambda number: 0)
    check_full_memory(lambda number: number)  # More hours than a ranking has cursors.
finally:
    if server:
        stop()
