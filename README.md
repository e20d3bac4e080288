# Forgetful Flow Collector

Routers send it flow reports over UDP. It adds each flow to hourly totals for the source's prefix and the destination's, and throws the addresses away. Each report is counted once, even if it's repeated or the collector crashes.

    stet build
    tmp/main --listen 127.0.0.1:9995 --query-port 9996 --data data

It keeps /24 and /48 prefixes, unless you give it `--v4-prefix` (0 to 31) or `--v6-prefix` (0 to 127). Operators connect to the query port, which is open only to this machine. SIGTERM stops it. The exit code is 2 for a bad option, 3 if the data folder is in use, and 4 if it's damaged.

In another terminal, play a router and then an operator:

```sh
python3 - <<'END'
import socket, struct
ip = lambda text: socket.inet_pton(socket.AF_INET6, text)
flow = ip("::ffff:192.0.2.77") + ip("::ffff:198.51.100.9") + struct.pack(">QI", 1500, 1799314200)
router = socket.socket(socket.AF_INET, socket.SOCK_DGRAM)
router.sendto(struct.pack(">4sHQH", b"FLO1", 7, 1, 1) + flow, ("127.0.0.1", 9995))
print(struct.unpack(">4sHQB", router.recv(15)))

operator = socket.create_connection(("127.0.0.1", 9996))
operator.sendall(b"HOUR 2027-01-07T09\n")
for line in iter(operator.makefile().readline, "END\n"): print(line, end="")
END
```

    (b'FLA1', 7, 1, 0)
    192.0.2.0/24 sent=1500 received=0
    198.51.100.0/24 sent=0 received=1500

## For routers
Numbers are unsigned and big-endian, and the sizes in brackets are in bytes. An IPv4 address is sent as `::ffff:a.b.c.d`.

| | Fields |
|-|-|
| Report | `FLO1`, exporter (2), sequence number (8), count of flows (2), and then exactly that many flows |
| Flow | source (16), destination (16), bytes (8), time in Unix seconds (4) |
| Acknowledgment | `FLA1`, exporter (2), sequence number (8), status (1), which is 0 for counted and 1 for a repeat |

A report is acknowledged once it's on disk, which takes about a tenth of a second, so don't wait for one before you send the next. Send a report again if no acknowledgment comes. None comes for a malformed datagram, or while the disk is failing or memory is full, and the log says why.

## For operators
A command is one line. The reply is any number of lines, and then `END`, or `ERR` and a reason. Hours are in UTC, and totals are in bytes.

| Command | A line for each | Such as |
|-|-|-|
| `HOUR 2027-01-07T09` | prefix that had flows in that hour | `192.0.2.0/24 sent=1500 received=0` |
| `PREFIX 192.0.0.0/16` | hour in which that prefix, or wider block, had flows | `2027-01-07T09 sent=1500 received=0` |
| `EXPORTERS` | exporter | `7 first=1 last=9 gaps=1 missing=3` |
| `GAPS 7` | run of that exporter's sequence numbers that's missing | `first=4 last=6` |

Each new gap is also logged to standard error, as in `warn: gap exporter=7 first=4 last=6`.

On one core it counted 430,000 flows a second. Each prefix takes about 120 bytes of memory and 45 of disk for each hour in which it has flows. `STET_MEMORY=8G` limits its memory, and it refuses new reports at 70% of that.

## What's proved
- Truncating an address keeps exactly its top bits and zeroes the rest, and truncating twice is the same as truncating once.
- A prefix is always shorter than a whole address, and has no bits set past its length. No datagram can crash the code that reads it into prefixes.
- A report is counted exactly when no report with its exporter and sequence number has been counted before, in its own batch or an earlier one.
- Counting a batch adds to each hour's total for each prefix exactly the bytes of the accepted flows in it. Applying that batch's changes again adds nothing.
- Nothing is counted unless a write to the journal has succeeded, and nothing is acknowledged until a wait for the disk has.
- Every gap that `GAPS` finds is wholly missing, and lies between two counted numbers.

The compiler also checks that an address, once it's been read from its datagram, can be seen only by src/prefix.stet.

The rest is only tested:
- That the right things are written to the journal and come back from it, which is tried with simulated crashes, power cuts and bad disks, and by killing the real program under load.
- That a datagram's fields are read from the right places, and that the right length is chosen for an address.
- That queries find the right totals and every gap, and print them correctly.
- That no address gets into the log, the files or a reply by some other way than a prefix.
