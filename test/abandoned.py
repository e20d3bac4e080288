#!/usr/bin/env python3
"""Checks that rankings which nobody may be waiting for don't hold up the others.

It goes by the collector's processor time, which the machine's other work hardly changes.
"""
import random, select, socket, struct, sys, time
sys.dont_write_bytecode = True
from collector import Collector, ask, busy_hour, connect, read_reply, reports_of

WEEK = "TOP 20 total 2020-03-01T00 2020-03-07T23 0.0.0.0/0 /24"
LONG_LIST = WEEK.replace("TOP 20", "TOP 10000")  # This kind has to wait for memory too.
ONE_TOTAL = "TOP 1 total 2020-03-01T00 2020-03-01T00 11.0.0.0/24 /24"


def close(connection):
    connection.close()


def stop_sending(connection):
    connection.shutdown(socket.SHUT_WR)


def reset(connection):
    connection.setsockopt(socket.SOL_SOCKET, socket.SO_LINGER, struct.pack("ii", 1, 0))
    connection.close()


def timed(command):
    before = collector.processor_seconds()
    return ask(command), collector.processor_seconds() - before


def restart():
    """Starts afresh with the same data, and waits for the checkpoint that follows."""
    collector.kill()
    collector.start()
    wait_until_idle(60)


def wait_until_idle(patience):
    """Fails if the collector does that many more seconds of work."""
    first, previous = collector.processor_seconds(), None
    while (now := collector.processor_seconds()) != previous:
        assert now - first < patience, "it's still at work"
        previous = now
        time.sleep(0.3)


def check_as_prompt_as_alone(command):
    reply, took = timed(command)
    expected, alone = replies[command]
    assert reply == expected
    assert took < 3 * alone + 0.3, f"{command} took {took:.1f} s, and {alone:.1f} s alone"


def check_sixty_that_leave(leave):
    restart()
    for _ in range(60):
        leave(connect(WEEK))
    check_as_prompt_as_alone(WEEK)


def check_one_that_only_stops_sending():
    """It gets its reply even if there's never a moment without another ranking."""
    restart()
    others = [connect(WEEK), connect(WEEK)]
    connection = connect(WEEK)
    stop_sending(connection)
    for _ in range(100):
        others.append(connect(WEEK))
        assert read_reply(others.pop(0)) == replies[WEEK][0]
        if select.select([connection], [], [], 0)[0]:
            break
    else:
        raise AssertionError("it never got its turn")
    for each in [connection, *others]:
        assert read_reply(each) == replies[WEEK][0]


def check_drawn_crowd(seed):
    """However and whenever a crowd leaves, open connections go first, and a reset ends the work."""
    print(f"seed {seed}", flush=True)
    restart()
    rng = random.Random(seed)
    endings = rng.choice([[stop_sending, reset], [stop_sending, reset, close]])
    crowd = [(connect(rng.choice([WEEK, LONG_LIST])), rng.choice(endings)) for _ in range(rng.randint(40, 100))]
    for connection, leave in rng.sample(crowd, len(crowd)):
        time.sleep(rng.choice([0, 0, 0.02]))
        leave(connection)
    for command in rng.sample(list(replies), len(replies)):
        check_as_prompt_as_alone(command)

    for connection, leave in crowd:
        if leave is stop_sending:
            reset(connection)
    if close not in endings:
        wait_until_idle(1.5)


with Collector(limit_mb=256) as collector:
    for hour in range(12):
        assert not collector.deliver(reports_of(busy_hour(hour)))
    restart()
    replies = {command: timed(command) for command in [WEEK, LONG_LIST, ONE_TOTAL]}
    lines = replies[WEEK][0]
    assert lines[0] == "11.0.0.0/24 sent=12 received=12 share=0.0% peak=2020-03-01T00 peak_bytes=2"
    assert lines[-1] == "all groups=84000 sent=1008000 received=1008000"

    check_one_that_only_stops_sending()
    check_sixty_that_leave(close)
    check_sixty_that_leave(reset)
    for each_seed in range(1, 6):
        check_drawn_crowd(each_seed)
