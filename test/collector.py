"""Runs the built collector for a script, and plays its router and its operators.

Every flow is of one byte, from an IPv4 address to itself. Hours are counted from 2020-03-01T00.
"""
import datetime, itertools, os, pathlib, re, shutil, socket, struct, subprocess, time

PORT = int(os.environ["PORT"])
FIRST_HOUR = datetime.datetime(2020, 3, 1, tzinfo=datetime.timezone.utc)
FLOWS_PER_REPORT = 1_400
BUSY = 84_000
deadline = time.monotonic() + 500
sequences = itertools.count()


def name(hour):
    return f"{FIRST_HOUR + datetime.timedelta(hours=hour):%Y-%m-%dT%H}"


def flow(hour, number):
    """A flow inside the /24 that's `number` after 11.0.0.0/24."""
    address = struct.pack(">10xHI", 0xffff, 0x0b00_0001 + 256 * number)
    return 2 * address + struct.pack(">QI", 1, 1_583_020_800 + 3_600 * hour)


def busy_hour(hour):
    return [flow(hour, number) for number in range(BUSY)]


def reports_of(flows):
    """Returns (sequence number, flows) for each report."""
    return [(next(sequences), flows[first:first + FLOWS_PER_REPORT])
            for first in range(0, len(flows), FLOWS_PER_REPORT)]


def total_line(hour, size):
    return f"{name(hour)} sent={size} received={size}"


def connect(command):
    connection = socket.create_connection(("127.0.0.1", PORT + 1), timeout=120)
    connection.sendall(f"{command}\n".encode())
    return connection


def read_reply(connection):
    """Returns the lines up to and including END or ERR, and closes the connection."""
    with connection, connection.makefile() as file:
        lines = []
        for line in file:
            lines.append(line.rstrip())
            if line == "END\n" or line.startswith("ERR"):
                return lines
    raise AssertionError("the reply was cut short")


def ask(command):
    return read_reply(connect(command))


class Collector:
    """Use it in a `with`. It has a new data folder, and fails if it ever held more than its limit."""

    def __init__(self, limit_mb=None):
        self.limit_mb = limit_mb
        self.router = socket.socket(socket.AF_INET, socket.SOCK_DGRAM)
        self.router.settimeout(0.5)

    def __enter__(self):
        shutil.rmtree("data", ignore_errors=True)
        self.start()
        return self

    def __exit__(self, failure, *_):
        try:
            if not failure:
                self.check_peak_memory()
        finally:
            self.process.kill()
            self.process.wait()
            self.router.close()

    def start(self, wrapper=()):
        environment = {"STET_MEMORY": f"{self.limit_mb}M"} if self.limit_mb else {}
        command = [*wrapper, os.environ["PROGRAM"], "--listen", f"127.0.0.1:{PORT}",
                   "--query-port", str(PORT + 1), "--data", "data"]
        with open("log", "wb") as log:
            self.process = subprocess.Popen(command, stderr=log, env={**os.environ, **environment})
        while "ready" not in self.log():
            time.sleep(0.002)

    def kill(self):
        self.check_peak_memory()
        self.process.kill()
        self.process.wait()

    def stop(self):
        self.check_peak_memory()
        self.process.terminate()
        assert self.process.wait(timeout=60) == 0

    def log(self):
        text = pathlib.Path("log").read_text()
        assert self.process.poll() is None and time.monotonic() < deadline, text
        return text

    def peak_mb(self):
        status = pathlib.Path(f"/proc/{self.process.pid}/status").read_text()
        return int(re.search(r"VmHWM:\s+(\d+)", status)[1]) / 1024

    def check_peak_memory(self):
        if self.limit_mb:
            assert self.peak_mb() < self.limit_mb, f"it held {self.peak_mb():.0f} MB of {self.limit_mb}"

    def post(self, report):
        sequence, flows = report
        header = struct.pack(">4sHQH", b"FLO1", 7, sequence, len(flows))
        self.router.sendto(header + b"".join(flows), ("127.0.0.1", PORT))

    def take_acknowledgments(self, waiting):
        try:
            while waiting:
                waiting.pop(struct.unpack(">4sHQB", self.router.recv(99))[2], None)
        except TimeoutError:
            pass

    def deliver(self, reports):
        """Sends them three at a time. Once memory has no room, returns all that weren't acknowledged."""
        for first in range(0, len(reports), 3):
            waiting, refusals = dict(reports[first:first + 3]), self.log().count("out of memory")
            while waiting:
                for report in waiting.items():
                    self.post(report)
                self.take_acknowledgments(waiting)
                if waiting and self.log().count("out of memory") > refusals:
                    ask("EXPORTERS")  # This waits for the disk, so a slow report isn't taken for a refused one.
                    self.take_acknowledgments(waiting)
                    if waiting:
                        return list(waiting.items()) + reports[first + 3:]
        return []
