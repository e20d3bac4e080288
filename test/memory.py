#!/usr/bin/env python3
"""Fills the built collector's memory, and checks that a checkpoint still fits in its limit.

In a container, going past the limit gets the collector killed.
"""
import os, pathlib, socket, struct, subprocess, time

PORT = int(os.environ["PORT"])
LIMIT_MB = 48
deadline = time.monotonic() + 240


def start():
    command = [os.environ["PROGRAM"], "--listen", f"127.0.0.1:{PORT}", "--query-port", str(PORT + 1),
               "--data", "data"]
    with open("log", "wb") as log:
        return subprocess.Popen(command, stderr=log, env={**os.environ, "STET_MEMORY": f"{LIMIT_MB}M"})


def has_logged(server, text):
    log = pathlib.Path("log").read_text()
    assert server.poll() is None and time.monotonic() < deadline, log
    return text in log


def fill(server):
    """Has one router lose every other report, until reports have been refused for a second."""
    sent, last_answer = 0, time.monotonic()
    with socket.socket(socket.AF_INET, socket.SOCK_DGRAM) as router:
        router.settimeout(0.3)
        while time.monotonic() < last_answer + 1 or not has_logged(server, "out of memory"):
            assert time.monotonic() < deadline, "memory never filled"
            for number in range(sent, sent + 256):
                router.sendto(struct.pack(">4sHQH", b"FLO1", 7, 2 * number, 0), ("127.0.0.1", PORT))
            sent += 256
            try:
                for _ in range(256):
                    router.recv(99)
                    last_answer = time.monotonic()
            except TimeoutError:
                pass


server = start()
try:
    while not has_logged(server, "ready"):
        time.sleep(0.02)
    fill(server)
    server.terminate()
    _, status, usage = os.wait4(server.pid, 0)
    assert status == 0 and "without a last checkpoint" not in pathlib.Path("log").read_text()
    assert usage.ru_maxrss < LIMIT_MB * 1024, f"it used {usage.ru_maxrss // 1024} MB"
finally:
    server.kill()
    server.wait()
