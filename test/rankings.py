"""Has a dozen operators ask for rankings at once, and works out the replies that they should get."""
import collections, concurrent.futures, ipaddress, time
from collector import ask, name, v6_address

OPERATORS = 12
HISTORY = "1970-01-01T00 2106-02-07T06"

# The /48 with that number. Its sizes are the bytes each way, in all and in its peak hour.
Group = collections.namedtuple("Group", "number size peak peak_size")


def expected_reply(groups, count):
    ranked = sorted(groups, key=lambda group: (-group.size, group.number))
    whole, rest = (sum(group.size for group in part) for part in (ranked, ranked[count:]))
    lines = []
    for number, size, peak, peak_size in ranked[:count]:
        tenths = 1_000 * size // whole
        lines.append(f"{ipaddress.IPv6Address(v6_address(number))}/48 sent={size} received={size} "
                     f"share={tenths // 10}.{tenths % 10}% peak={name(peak)} peak_bytes={2 * peak_size}")
    return lines + [f"rest groups={len(ranked[count:])} sent={rest} received={rest}",
                    f"all groups={len(ranked)} sent={whole} received={whole}"]


def check_rankings_at_once(groups, meanwhile=lambda: time.sleep(0.02)):
    counts = [20, 10_000, 10_000] * (OPERATORS // 3)
    operators = concurrent.futures.ThreadPoolExecutor(OPERATORS)
    replies = [operators.submit(ask, f"TOP {count} total {HISTORY} ::/0 /48", patience=300) for count in counts]
    while not all(reply.done() for reply in replies):
        meanwhile()
    expected = {count: expected_reply(groups, count) for count in set(counts)}
    for count, reply in zip(counts, replies):
        assert reply.result() == expected[count], f"wrong reply to TOP {count}"
