"""The harness for every script. It runs the built collector, and plays its routers and operators.

Hours are counted from 2020-03-01T00.
"""
import collections, datetime, itertools, os, pathlib, re, shutil, socket, struct, subprocess, time

PORT = int(os.environ["PORT"])
COMMAND = [os.environ["PROGRAM"], "--listen", f"127.0.0.1:{PORT}", "--query-port", str(PORT + 1),
           "--data", "data"]
DATA, LOG = pathlib.Path("data"), pathlib.Path("log")  # The log has all output, of every start.
FIRST_SECOND = 1_583_020_800
FLOWS_PER_REPORT = 1_400
BUSY = 84_000  # The prefixes in a busy hour.


# ## Reports

Report = collections.namedtuple("Report", "exporter sequence flows")
sequences = itertools.count()


def name(hour):
    return f"{datetime.datetime.fromtimestamp(FIRST_SECOND + 3_600 * hour, datetime.timezone.utc):%Y-%m-%dT%H}"


def flow_between(source, destination, size, hour, second=0):
    return source + destination + struct.pack(">QI", size, FIRST_SECOND + 3_600 * hour + second)


def v4_address(number):
    """A host in the /24 that's `number` after 11.0.0.0/24."""
    return struct.pack(">10xHI", 0xffff, 0x0b00_0001 + 256 * number)


def flow(hour, number):
    address = v4_address(number)
    return flow_between(address, address, 1, hour)


def v6_address(number):
    """The start of the /48 that's `number` after 2400::/48."""
    return (0x24 << 120 | number << 80).to_bytes(16, "big")


def v6_flow(hour, number, size=1):
    address = v6_address(number)
    return flow_between(address, address, size, hour)


def hour_of(flow_bytes):
    return (struct.unpack(">I", flow_bytes[40:])[0] - FIRST_SECOND) // 3_600


def busy_hour(hour):
    return [flow(hour, number) for number in range(BUSY)]


def v6_hour(hour, prefixes):
    return [v6_flow(hour, number) for number in range(prefixes)]


def next_report(flows):
    return Report(7, next(sequences), flows)


def reports_of(flows):
    return [next_report(flows[first:first + FLOWS_PER_REPORT]) for first in range(0, len(flows), FLOWS_PER_REPORT)]


class Router(socket.socket):
    def __init__(self):
        super().__init__(socket.AF_INET, socket.SOCK_DGRAM)
        self.settimeout(0.5)
        self.statuses = {}  # Of each report's first acknowledgment, by exporter and sequence number.

    def post(self, reports):
        for exporter, sequence, flows in reports:
            header = struct.pack(">4sHQH", b"FLO1", exporter, sequence, len(flows))
            self.sendto(header + b"".join(flows), ("127.0.0.1", PORT))

    def wait_for(self, reports):
        """Returns those that are still unacknowledged after half a second of silence."""
        waiting = {(report.exporter, report.sequence): report for report in reports}
        try:
            while waiting:
                magic, exporter, sequence, status = struct.unpack(">4sHQB", self.recv(99))
                assert magic == b"FLA1"
                self.statuses.setdefault((exporter, sequence), status)
                waiting.pop((exporter, sequence), None)
        except TimeoutError:
            pass
        return list(waiting.values())


# ## Queries

def total_line(hour, size):
    return f"{name(hour)} sent={size} received={size}"


def connect(command, patience=120):
    connection = socket.create_connection(("127.0.0.1", PORT + 1), timeout=patience)
    connection.sendall(f"{command}\n".encode())
    return connection


def read_reply(connection):
    """Returns the lines before END, and closes the connection. It fails if END doesn't come."""
    with connection, connection.makefile() as file:
        lines = []
        for line in file:
            if line == "END\n":
                return lines
            assert not line.startswith("ERR"), line
            lines.append(line.rstrip())
    raise AssertionError("the reply was cut short")


def ask(command, patience=120):
    return read_reply(connect(command, patience))


# ## The process

class Collector:
    """Use it in a `with`. It has a new data folder, and fails if it ever held more than `limit_mb`,
    or is still being waited for after `seconds`."""

    def __init__(self, limit_mb=None, seconds=500):
        self.limit_mb, self.deadline = limit_mb, time.monotonic() + seconds

    def __enter__(self):
        shutil.rmtree(DATA, ignore_errors=True)
        self.start()
        return self

    def __exit__(self, failure, *_):
        try:
            if not failure and self.process.returncode is None:
                self.check_peak_memory()
        finally:
            self.process.kill()
            self.process.wait()

    def start(self, wrapper=()):
        environment = {"STET_MEMORY": f"{self.limit_mb}M"} if self.limit_mb else {}
        with LOG.open("ab") as log:
            self.log_start = log.tell()
            self.process = subprocess.Popen([*wrapper, *COMMAND], stdout=log, stderr=log,
                                            env={**os.environ, **environment})
        try:
            while "ready" not in self.log():
                time.sleep(0.002)
        except BaseException:
            self.process.kill()
            raise

    def kill(self):
        self.check_peak_memory()
        self.process.kill()
        self.process.wait()

    def stop(self):
        self.check_peak_memory()
        self.process.terminate()
        assert self.process.wait(timeout=60) == 0

    def log(self):
        """What it has logged since it last started. This fails if it has exited, or time is up."""
        text = LOG.read_bytes()[self.log_start:].decode()
        assert self.process.poll() is None and time.monotonic() < self.deadline, text
        return text

    def count_refusals(self):
        return self.log().count("out of memory")

    def processor_seconds(self):
        fields = pathlib.Path(f"/proc/{self.process.pid}/stat").read_text().split()
        return (int(fields[13]) + int(fields[14])) / os.sysconf("SC_CLK_TCK")

    def peak_mb(self):
        status = pathlib.Path(f"/proc/{self.process.pid}/status").read_text()
        return int(re.search(r"VmHWM:\s+(\d+)", status)[1]) / 1024

    def check_peak_memory(self):
        if self.limit_mb:
            assert self.peak_mb() < self.limit_mb, f"it held {self.peak_mb():.0f} MB of {self.limit_mb}"

    def deliver(self, reports, at_once=3, after_posting=lambda: None):
        """Sends each report until it's acknowledged, and leaves the statuses in `last_statuses`.
        Once memory has no room, returns all that weren't acknowledged."""
        with Router() as router:
            self.last_statuses = router.statuses
            for first in range(0, len(reports), at_once):
                waiting, refusals = reports[first:first + at_once], self.count_refusals()
                while waiting:
                    router.post(waiting)
                    after_posting()
                    waiting = router.wait_for(waiting)
                    if waiting and self.count_refusals() > refusals:
                        ask("EXPORTERS")  # This waits for the disk, so a slow report isn't taken for a refused one.
                        if waiting := router.wait_for(waiting):
                            return waiting + reports[first + at_once:]
        return []


def bytes_on_disk():
    return sum(path.stat().st_size for path in DATA.iterdir())
