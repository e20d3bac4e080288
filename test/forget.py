#!/usr/bin/env python3
"""Has the built collector drop old hours: with its memory full, and a busy week of them.

PREFIXES sets how many prefixes each hour of the week has. A real busy week has 84,000.
"""
import concurrent.futures, datetime, itertools, os, pathlib, re, shutil, socket, struct, subprocess, time

PORT = int(os.environ["PORT"])
PREFIXES = int(os.environ.get("PREFIXES", 11_200))
LIMIT_MB = 64
FIRST_HOUR = datetime.datetime(2020, 3, 1, tzinfo=datetime.timezone.utc)
deadline = time.monotonic() + 300 + PREFIXES / 100
sequences = itertools.count()
router = socket.socket(socket.AF_INET, socket.SOCK_DGRAM)
router.settimeout(1)


def has_logged(text):
    log = pathlib.Path("log").read_text()
    assert server.poll() is None and time.monotonic() < deadline, log
    return text in log


def start(**environment):
    global server
    command = [os.environ["PROGRAM"], "--listen", f"127.0.0.1:{PORT}", "--query-port", str(PORT + 1),
               "--data", "data"]
    with open("log", "wb") as log:
        server = subprocess.Popen(command, stderr=log, env={**os.environ, **environment})
    while not has_logged("ready"):
        time.sleep(0.02)


def kill():
    server.kill()
    server.wait()


def ask(command):
    with socket.create_connection(("127.0.0.1", PORT + 1), timeout=300) as connection:
        connection.sendall(f"{command}\n".encode())
        lines = []
        for line in connection.makefile():
            if line == "END\n":
                return lines
            assert not line.startswith("ERR"), line
            lines.append(line.rstrip())
    raise AssertionError("the reply was cut short")


def name(hour):
    return f"{FIRST_HOUR + datetime.timedelta(hours=hour):%Y-%m-%dT%H}"


def reports_for(hour, prefixes):
    """Returns (sequence number, flows) for each report. Each flow is a byte inside its own /48."""
    tail = struct.pack(">QI", 1, int(FIRST_HOUR.timestamp()) + 3_600 * hour)
    flows = [2 * (0x24 << 120 | number << 80).to_bytes(16, "big") + tail for number in range(prefixes)]
    return [(next(sequences), flows[first:first + 1_400]) for first in range(0, prefixes, 1_400)]


def take_acknowledgments(waiting):
    try:
        while waiting:
            waiting.pop(struct.unpack(">4sHQB", router.recv(99))[2], None)
    except TimeoutError:
        pass


def deliver(reports):
    """Sends them three at a time. Once memory has no room, returns all that weren't acknowledged."""
    for first in range(0, len(reports), 3):
        waiting, refusals = dict(reports[first:first + 3]), count_refusals()
        while waiting:
            for sequence, flows in waiting.items():
                header = struct.pack(">4sHQH", b"FLO1", 7, sequence, len(flows))
                router.sendto(header + b"".join(flows), ("127.0.0.1", PORT))
            take_acknowledgments(waiting)
            if waiting and count_refusals() > refusals:
                ask("EXPORTERS")  # This waits for the disk, so a slow report isn't taken for a refused one.
                take_acknowledgments(waiting)
                if waiting:
                    return list(waiting.items()) + reports[first + 3:]
    return []


def count_refusals():
    return has_logged("out of memory") and pathlib.Path("log").read_text().count("out of memory")


def totals(hours, prefixes):
    return [f"{name(hour)} sent={prefixes} received={prefixes}" for hour in hours]


def check_peak_memory():
    peak = int(re.search(r"VmHWM:\s+(\d+)", pathlib.Path(f"/proc/{server.pid}/status").read_text())[1])
    assert peak < LIMIT_MB * 1024, f"it used {peak // 1024} MB"


def check_full_memory():
    """It's filled twice, to show that all the room comes back."""
    start(STET_MEMORY=f"{LIMIT_MB}M")
    first, hour, room = 0, 0, []
    for _ in range(2):
        while not (refused := deliver(reports_for(hour, 20_000))):
            hour += 1
        room.append(hour - first)
        partial = ask(f"HOUR {name(hour)}")
        assert ask(f"FORGET BEFORE {name(hour)}") == [f"forgot hours={hour - first}"]
        assert ask(f"HOUR {name(hour)}") == partial

        assert not deliver(refused)
        for later in range(hour + 1, hour + 6):
            assert not deliver(reports_for(later, 20_000))
        first, hour = hour, hour + 6
        assert ask("PREFIX ::/0") == totals(range(first, hour), 20_000)
    assert room[1] >= 0.8 * room[0], f"it had room for {room} hours"
    check_peak_memory()

    kill()
    start(STET_MEMORY=f"{LIMIT_MB}M")
    assert ask("PREFIX ::/0") == totals(range(first, hour), 20_000)
    assert not deliver(reports_for(hour, 20_000))
    check_peak_memory()
    kill()


def bytes_on_disk():
    return sum(path.stat().st_size for path in pathlib.Path("data").iterdir())


def check_busy_week():
    shutil.rmtree("data")
    start()
    for hour in range(169):
        assert not deliver(reports_for(hour, PREFIXES))
    before, waits = bytes_on_disk(), []

    def keep_asking(step):
        while time.monotonic() < began + 1 or not reply.done():
            asked = time.monotonic()
            assert step()
            waits.append(time.monotonic() - asked)

    def forget():
        time.sleep(0.3)
        asked = time.monotonic()
        assert ask(f"FORGET BEFORE {name(168)}") == ["forgot hours=168"]
        return time.monotonic() - asked

    with concurrent.futures.ThreadPoolExecutor(3) as pool:
        began, reply = time.monotonic(), pool.submit(forget)
        list(pool.map(keep_asking, [lambda: not deliver([(next(sequences), [])]),
                                    lambda: len(ask("EXPORTERS")) == 1]))
    print(f"FORGET took {reply.result():.2f} s, and others waited up to {max(waits):.2f} s")
    assert max(waits) < 5

    server.terminate()
    assert server.wait(timeout=60) == 0
    assert bytes_on_disk() < before / 50
    start()
    assert ask("PREFIX ::/0") == totals([168], PREFIXES)


server = None
try:
    check_full_memory()
    check_busy_week()
finally:
    if server:
        kill()
