# Forgetful Flow Collector

This program is for a campus network office that wants to know which address blocks use its bandwidth, but must not keep a record of who talked to whom.

The office's routers send it reports over UDP. A report lists *flows*, and each flow says how many bytes one address sent to another. The collector adds those bytes to hourly totals for the source's prefix and the destination's, such as 192.0.2.0/24, and throws the addresses away. Each report is counted once, even if it's repeated or the collector crashes. Operators can then ask for an hour's totals, rank the busiest blocks, see which reports are missing, and drop old hours.

It's written in Stet, whose compiler proves claims about the code. Cutting addresses, counting reports and dropping hours are [proved](#whats-proved), one step at a time. Recovery after a crash, whole replies, speed and memory are [only tested](#whats-only-tested).

## Running it
Build and start the collector from the top of this folder. It creates the folder `data`, and logs `ready` once it's listening.

    stet build
    tmp/main --listen 127.0.0.1:9995 --query-port 9996 --data data

It keeps /24 and /48 prefixes, unless you give it `--v4-prefix` (0 to 31) or `--v6-prefix` (0 to 127). Operators connect to the query port, which is open only to this machine. SIGTERM stops it. The exit code is 2 for a bad option, 3 if the data folder is in use, and 4 if it's damaged.

In another terminal, run this script. It plays a router that reports one flow of 1,500 bytes, and then an operator who asks about that hour.

```sh
python3 - <<'END'
import socket, struct
ip = lambda text: socket.inet_pton(socket.AF_INET6, text)
flow = ip("::ffff:192.0.2.77") + ip("::ffff:198.51.100.9") + struct.pack(">QI", 1500, 1799314200)
router = socket.socket(socket.AF_INET, socket.SOCK_DGRAM)
router.sendto(struct.pack(">4sHQH", b"FLO1", 7, 1, 1) + flow, ("127.0.0.1", 9995))
print(struct.unpack(">4sHQB", router.recv(15)))

operator = socket.create_connection(("127.0.0.1", 9996))
operator.sendall(b"HOUR 2027-01-07T09\n")
for line in iter(operator.makefile().readline, "END\n"): print(line, end="")
END
```

It prints the router's acknowledgment, and then the two totals, which no longer name the hosts:

    (b'FLA1', 7, 1, 0)
    192.0.2.0/24 sent=1500 received=0
    198.51.100.0/24 sent=0 received=1500

If you run it again, the acknowledgment ends in 1, which means a repeat, and the totals stay the same.

## For routers
Each router has a number of its own, called its *exporter* id, and gives its reports rising sequence numbers. Numbers are unsigned and big-endian, and the sizes in brackets are in bytes. An IPv4 address is sent as `::ffff:a.b.c.d`.

| | Fields |
|-|-|
| Report | `FLO1`, exporter (2), sequence number (8), count of flows (2), and then exactly that many flows |
| Flow | source (16), destination (16), bytes (8), time in Unix seconds (4) |
| Acknowledgment | `FLA1`, exporter (2), sequence number (8), status (1), which is 0 for counted and 1 for a repeat |

A report is acknowledged once it's on disk, which takes about a tenth of a second and up to a few of the disk's syncs, so don't wait for one before you send the next. Send a report again if no acknowledgment comes. None comes for a malformed datagram, or while the disk is failing or memory is full, and the log says why.

## For operators
A command is one line. The reply is any number of lines, and then `END`, or `ERR` and a reason. Hours are in UTC, and totals are in bytes.

| Command | A line for each | Such as |
|-|-|-|
| `HOUR 2027-01-07T09` | prefix that had flows in that hour | `192.0.2.0/24 sent=1500 received=0` |
| `PREFIX 192.0.0.0/16` | hour in which that prefix, or wider block, had flows | `2027-01-07T09 sent=1500 received=0` |
| `EXPORTERS` | exporter | `7 first=1 last=9 gaps=1 missing=3` |
| `GAPS 7` | run of that exporter's sequence numbers that's missing | `first=4 last=6` |
| `TOP …` | one of the busiest blocks | See below |
| `FORGET BEFORE 2027-01-07T09` | command, once the earlier hours are dropped | `forgot hours=2` |

Each new gap is also logged to standard error, as in `warn: gap exporter=7 first=4 last=6`.

### The busiest blocks

    TOP count measure first last block /length [EXCEPT block ...]

This takes the prefixes inside `block`, in the hours from `first` to `last`, both included, and merges them into groups of `/length`. It lists the `count` greatest (1 to 10000) by `sent`, `received` or `total`, with ties in address order. If our own block is 10.1.0.0/16, these find our twenty busiest /24s in a week, and the twenty busiest /16s outside:

    TOP 20 total 2027-01-01T00 2027-01-07T23 10.1.0.0/16 /24
    TOP 20 total 2027-01-01T00 2027-01-07T23 0.0.0.0/0 /16 EXCEPT 10.1.0.0/16

A ranking is of one family, so for IPv6 ask again, as with `::/0 /32 EXCEPT 2001:db8::/32`. A reply looks like this:

    10.1.0.0/20 sent=1200 received=0 share=46.1% peak=2027-01-07T09 peak_bytes=800
    10.1.16.0/20 sent=300 received=400 share=26.9% peak=2027-01-07T10 peak_bytes=400
    rest groups=1 sent=0 received=700
    all groups=3 sent=1500 received=1100
    END

- `rest` is the groups that aren't listed, and `all` is every group that had flows, even of zero bytes.
- `share` is the group's measure as a percentage of `all`'s, rounded down. `peak` is the earliest of the group's busiest hours, and `peak_bytes` is its measure in that hour.
- `/length` runs from the block's own length to the one that's kept for its family. A 6to4 or Teredo prefix that's kept shorter is a group of its own.
- Prefixes in an `EXCEPT` block are left out of every figure. A group that's partly left out keeps its name. The whole line has to fit in 256 bytes.
- A ranking has every report that was acknowledged before the command came, and may have some later traffic. Hours with no flows cost no time, so `1970-01-01T00 2106-02-07T06` is fine.

### Dropping old hours
`FORGET BEFORE hour` drops the totals of every earlier hour, and says how many of those hours had any. The hour may be the current one by the collector's clock, but no later. Once `END` has come, every earlier hour stays empty for good, even if it had no totals. No restart, crash, late report or other `FORGET` changes that. To keep thirty days, have cron run this each night. It exits with 1 unless it gets `END`.

```sh
#!/bin/bash
exec 3<>/dev/tcp/127.0.0.1/9996 || exit 1
echo "FORGET BEFORE $(date -u -d '30 days ago' +%Y-%m-%dT%H)" >&3
while read -r line <&3; do
  echo "$line"
  case $line in END) exit 0 ;; ERR*) break ;; esac
done
exit 1
```

- It works when memory is full, and new reports can use the room at once. The disk space comes back with the next checkpoint, which is within about an hour, or at a clean stop.
- Sequence numbers are kept, so a report from a dropped hour is still a repeat, and `EXPORTERS` and `GAPS` give the same replies. A late report is acknowledged as counted, and closes its gap. Its flows in kept hours count, and the others are left out and logged, as in `warn: flows in dropped hours left out exporter=7 flows=1`.
- A long reply to `HOUR` ends with `ERR` if that hour is dropped partway. A reply to `PREFIX` has all of the dropped hours or none, or else ends with `ERR`.

## Speed and memory
These figures come from slow/speeds.py, on a machine whose speed varied from run to run. A busy hour there has 84,000 prefixes, whose flows come in no order.

On one core the collector counted between 340,000 and 560,000 flows a second. Each prefix takes about 125 bytes of memory and 45 of disk for each hour in which it has flows. `STET_MEMORY=8G` limits its memory, and it refuses reports that would take it past 70% of that.

Ranking a busy week's 59,000 IPv4 prefixes by /24 took 4 to 5 seconds. Rankings that run at once share the core. Each takes up to 2 MB, however much it covers, and large ones wait their turn if memory is short.

Dropping a busy week took 0.01 seconds, and dropping 499,000 small hours took 0.05. Everything else waits for that long. Starting with a busy week took 1 to 2 seconds.

The collector writes each batch of reports to a journal as one record, and now and then replaces those records with a *checkpoint* of its totals. A clean stop gives its checkpoint 20 seconds, and otherwise leaves it for the next start. With thirty busy days kept, it was left.

## Limits
- **Totals are kept until an operator drops them,** in memory and on disk. When memory runs short, new reports are refused until `FORGET` makes room or the collector gets more memory. `FORGET` can't drop the current hour, later ones or gaps, and it can't be saved on a disk that's completely full.
- **The disk needs room for the data twice over.** With less, checkpoints fail, so batches' records aren't erased, and those can show that two prefixes talked. After a kill on such a disk, the collector refuses reports, queries and `FORGET` until there's more room.
- **Back up the folder of a collector that was stopped cleanly.** A copy of a killed or running collector's folder that's cut short can open with reports missing and no warning.
- **Any account on the machine can reach the query port,** and so can send `FORGET`.
- **A ranking whose client has stopped sending gives way to those whose connections are open both ways.** A client that has gone looks just like one that has only shut its sending side, as `nc -N` does, so its ranking is still made. While any open connection's ranking is being made, such rankings run for only a tenth of the time, and they always wait for each other. So keep your side open until `END`. To give up on a ranking, reset the connection, which stops it.
- **A build from before `FORGET` can't open a data folder that this one has written.** This one opens theirs, and those of any other earlier build. But it may not know which hours an earlier build dropped, so send the last `FORGET` again after an upgrade.
- **A rebooted router must carry on from a higher number, or take a new id.** One that starts again from 1 has its reports taken for repeats.
- **There are no keys, so only routers may be able to reach the UDP port.** Anyone who can reach it can add to the totals, use up a router's sequence numbers or fill the memory.
- **Any length short of a whole address is the operator's choice.** A /31 or a /127 is accepted, and hides very little.
- **Only 6to4 and Teredo prefixes are shortened.** Those addresses have an IPv4 address near the top, and their prefixes keep no more of it than an IPv4 prefix does, so by default a 6to4 prefix is a /40. A network with NAT64 or 6rd must choose a `--v6-prefix` that's short enough, or a prefix can name one IPv4 host. For NAT64 that means less than 64. For 6rd even the default can be too long: under 2001:db8::/32, with the campus's own /16 left out, the host x.y.2.77 is kept as 2001:db8:24d::/48.

## What's proved
Reports are counted in *batches*, into a *store* in memory. Each change is first written to a *journal* on disk, which is replayed after a restart and now and then replaced by a *checkpoint* of the whole store. Long replies are read a *page* at a time.

Each proof is about one step, such as one batch or one page, and relies on the claims of Stet's own libraries. That the steps join up into a right reply, and that a restart brings back just what was there, is only tested.

**Addresses**
- Truncating an address keeps exactly its top bits and zeroes the rest, and truncating twice is the same as truncating once.
- A prefix is always shorter than a whole address, and has no bits set past its length. An address is cut to the length for its family, except that a 6to4 or Teredo one keeps no more of its IPv4 address than an IPv4 prefix does, and never all of it.
- A datagram is taken for a report exactly when it has the layout above, and each field is read from its place. No datagram can crash that code.
- Two datagrams that differ only in their addresses' bits past the prefix give the same report, or the same refusal. The one function that receives datagrams keeps only that report and its sender, and logs only that refusal.

The compiler also checks that an address, once it's been read from its datagram, can be seen only by src/prefix.stet.

**Counting**
- A new store has no reports, and its totals are zero.
- When the store counts a batch, a report is counted exactly when no report with its exporter and sequence number has been counted before, in that batch or an earlier one. Each kept hour's total for each prefix grows by exactly the bytes of the accepted flows in it.
- A batch is refused only if memory is full or the write to the journal fails, and then no total or sequence number changes, and none is added.
- A batch is counted only after one record of it has been written to the journal. Replaying that record makes just the same change, even if the store is repacked to save memory meanwhile, and making the change twice adds nothing.
- A checkpoint that's cut short isn't reported as complete. It reads no more than 4,096 totals or runs of sequence numbers at a time. Each page of sequence numbers has only counted ones, and passes over none.

**Forgetting**
- When the store drops the hours before a given one, it removes every total in them, and keeps every other total and every sequence number as it was. It returns how many of those hours had totals.
- The store never has a total in an hour that it has dropped, whatever it counts, replays or drops afterward.
- The store refuses a drop only if the write to the journal fails, and then nothing changes. It drops hours only after it has written one record, and replaying that record drops just the same hours.
- Only the code that answers `FORGET` asks the store to drop hours, and never the current hour, by the collector's clock, or a later one.
- `FORGET` gets `END` only after the hours are dropped and the journal has confirmed that this is on disk.

Reading the command is only tested: that the hour is the one that was typed, that the current hour may be named, and that any other line drops nothing. It isn't proved that `FORGET` gets an answer when memory is full.

**Replies**
- An acknowledgment has the layout above, carries its own report's verdict, and is addressed to the router that sent that report.
- No acknowledgment, ranking or page of a reply is sent until the journal has confirmed that what it shows is on disk.
- `GAPS`: each page has only whole gaps, in order, and passes over no number that's missing between two counted ones.
- `EXPORTERS`: each step finds the very next exporter, and its `first`, `last`, `gaps` and `missing` are exact.
- `HOUR`: each page has that hour's next totals, once each and in order, and leaves none out. So do a checkpoint's pages, for all hours.
- `PREFIX`: each step passes over no hour that the store has at that moment, and adds up all the prefixes inside the block. A block is accepted only if it splits no prefix.

**Rankings**
- The listed groups and `rest` add up to `all`, in groups, bytes sent and bytes received, and no group is ranked twice. That holds whatever is counted while the ranking is made.
- Of the groups that were read, each is either listed or in `rest`. As many are listed as `count` allows, greatest first and ties in address order, and none in `rest` outranks a listed one.
- Adding an hour to a group adds its bytes, and moves the peak only if that hour is busier. A share is rounded down from the exact fraction.
- A prefix lies inside its group, which has the length that was asked for, or the prefix's own if that's shorter. Each page that's read has the next totals in its hour and group, and passes over none.

That every total is read and goes to its own group and hour, and that the count, measure and length in those steps are the command's, is only tested.

## What's only tested
- **Joining the steps.** Tests check that the options' lengths reach the parser, that batches and acknowledgments are passed between tasks intact, and that a query reads its command, asks for each page in turn and prints it correctly. The whole collector is compared with a plain list of reports, across restarts and drops.
- **Queries during a drop.** Tests check that a ranking has all of the dropped hours or none, that `HOUR` and `PREFIX` never end part of what was dropped with `END`, and that no reply shows an hour as gone before that's on disk. They also check that a `FORGET` which removes no total disturbs no reply.
- **A ranking's figures.** Tests cover reading its command, choosing the hours and prefixes, `EXCEPT`, and printing. A ranking is compared with a plain version that adds up the flows, with and without reports arriving meanwhile.
- **Recovery.** Tests check that a checkpoint asks for each page in turn and writes all that it reads, and that a checkpoint and the records after it bring everything back, even if reports arrived or hours were dropped meanwhile. They simulate crashes, power cuts and bad disks, kill the real program under load, and open an earlier build's folders.
- **Erasing.** Tests check that batches' records are gone from the journal after about an hour with a working disk, even after crashes or a full disk. They also check that dropped hours give back their disk space, and that the files are private.
- **Time.** Tests check that reports and short queries are answered within a few syncs, however slow the disk, and that routers and other operators are answered while a dozen rankings run or a week is dropped. They also check that a reset stops a ranking, and that one whose client has stopped sending gives way but is still answered.
- **Memory.** Tests check that the collector stays within its limit however the flows are spread, while it starts and while it makes a checkpoint. With memory full, they check that a dozen rankings are answered within the limit, that `FORGET` works, and that its room is used again.
- **The log.** Tests check which gaps and left-out flows are logged, and that a flood of them doesn't fill the log.
- **Other ways for an address to get out.** The collector is run twice with different host bits, in datagrams and in operators' commands, and its log, files and replies have to be the same byte for byte. A router's own address is only searched for, as text.

To check all of this yourself, run `stet prove --thorough` and then `stet test --thorough --scripts`. AGENTS.md says where the code and the tests are.
