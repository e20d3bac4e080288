# Reviews

## 2027-01-07, at d38cc05
One bug was found. No total was seen to be lost, wrong or counted twice.

### Bug: three late reports can overrun a small memory limit, and then `FORGET` gets no answer
**Input.** Start with `STET_MEMORY=64M`, the default lengths and a new folder. In every flow the source and the destination are the same address, and the size is 1 byte. Reports have up to 1,400 flows, and are sent three at a time.
1. For each of the 26 hours from 2020-03-01T00, send 20,000 flows, for the addresses 11.0.0.1 + 512 × i in order of i. All are acknowledged, and the process holds 47 MB.
2. Send three more reports together, as a router with a backlog might. For each of the first 21 hours they have 200 flows, for the addresses 11.0.1.1 + 51,200 × i.
3. Send `FORGET BEFORE 2020-03-01T20`.

**Right answer.** `forgot hours=20` and `END`, whether the three reports were counted or refused. The ticket says that `FORGET` "works when memory is full, and the room that it frees is used for new reports without a restart". README.md says that too, and that `STET_MEMORY` limits the memory.

**What it did.** It acknowledged the three reports and grew to 68 MB, which is over the limit.
- The operator's connection was reset. A second one got no reply in 20 seconds, and new reports got no acknowledgment.
- The log filled with `task stopped: Memory: there isn't enough memory left`.
- After a kill and a start, it logged `ready` and still answered neither `PREFIX` nor `FORGET`. Another kill and start cured it, and so did a clean stop and a start.

It happened in each of three runs, and also with 25 hours in step 1, but not with 24. When the late flows were spread at random over the prefixes and hours, 22 hours were enough, and `EXPORTERS` was still unanswered after about two minutes. It happened with no late flows too, when random addresses flooded a single hour across 13 clean restarts. One try each at 128M and 256M didn't lock up, though the first reached its limit. The build from before `FORGET` locks up in the same way.

### For the owner to decide
Each of these was tried. README.md or NOTES.md names it, except for who may send `FORGET`.
- **The query port asks nobody who they are, and now it can erase.** So any account on the machine can drop everything before the current hour, though the files are private. The log had no line about any `FORGET`.
- **A late flow brings back a dropped hour.** `HOUR` then shows only that flow's 9 bytes, as if the hour had been quiet. This is the open question in NOTES.md.
- **A `PREFIX` reply that a drop overtakes has a hole, and still ends with `END`.** While 144 of 168 hours were dropped, one listed 59 hours, of which 24 were the ones kept. `HOUR` gives `ERR` in that case.
- **`FORGET` can't free hours in the future.** Reports dated 2072 filled 64 MB until one was refused, and `FORGET BEFORE` the current hour gave `hours=0`. A router with a wrong clock could do that, and the only cures are more memory or a new folder.
- **`FORGET` can't help once the journal can't grow.** Under a limit on file size it got `ERR` each time, just when the space was wanted. A disk that's really full wasn't tried.
- **A router that starts again from 1 loses its traffic.** Its new report was acknowledged as a repeat.
- **6rd can keep a host's address at the default length.** A flow from 2001:db8:24d::1 is listed as 2001:db8:24d::/48, which in README.md's example is the host x.y.2.77.
- **`FORGET / HTTP/1.1` as a connection's first line closes it with no reply,** where the ticket asks for `ERR`. So does `FORGET` after 260 spaces, with an `ERR`. Neither drops anything.

### What was tried, and held
- Random reports, drops and queries against a separate model: about 2,600 bursts of reports, 580 drops, 890 kills or clean stops, and 2,000 checks of `HOUR`, `PREFIX` and `TOP`. They had ties, zero and 2^64 - 1 bytes, both families, 6to4, Teredo and `EXCEPT`.
- A busy week (168 hours of 84,000 prefixes), with two `FORGET`s at once during a ranking and a slowly read `HOUR`, and then two kills. A router waited 0.13 s, the ranking had just the kept hours, and a clean stop gave back the disk space.
- Filling 64 MB in ascending, descending and random order, and with the hours mixed, and then dropping half and refilling, four times over.
- Folders from the build before `FORGET`, both stopped and killed. Other prefix lengths on an emptied folder, and two collectors on one folder.
- The first, last, current and next hours, dates that don't exist, odd spaces and bytes, lines of 256 bytes to 5 MB, a line with no end, and `FORGET` inside an HTTP request.

Power cuts and the hourly checkpoint weren't tried.

## 2027-01-07, at 4dc0284
A second review of the same code, looking where the first didn't. Two bugs were found, and neither loses or miscounts a total. The first review's bug is still open.

### Bug 1: rankings whose operators have gone are still made, and hold up real ones for minutes
**Input.** Send a busy week: 168 hours from 2020-03-01T00, each with a flow of 1 byte inside each of 84,000 /24s from 11.0.0.0. Then act as a script with a timeout that's too short:
1. Send `TOP 20 total 2020-03-01T00 2020-03-07T23 0.0.0.0/0 /24`, and close the connection after 5 seconds with no reply. Do that 24 times, one after another.
2. Send it once more, and wait.

**Right answer.** The ranking, in about the 9 seconds that README.md gives, since nobody else is waiting for one. It took 8.7 before step 1.

**What it did.** It took 224 seconds. In another run, 32 connections sent that line and were reset at once. Then `TOP 1 total 2020-03-01T00 2020-03-01T00 11.0.0.0/24 /24`, which reads one total, waited about five and a half minutes. Routers and `EXPORTERS` were answered promptly meanwhile. Each was run once.

A client that only shuts its sending side gets its reply today, and should still get it.

### Bug 2: after a `FORGET` during a checkpoint, a restart can go over the memory limit
**Input.** It needs a fast backlog and a slowish disk. Use `STET_MEMORY=256M` and the default lengths.
1. From 2020-03-01T00, send hours of 84,000 prefixes as above, until a report is refused in the 28th. Stop cleanly. The journal is 86 MB.
2. Start, and make each sync take 30 ms more, with `strace -f -p PID -e trace=fsync,fdatasync -e inject=fsync,fdatasync:delay_exit=30000`.
3. When the checkpoint that follows the start has written 60% of that size, send `FORGET BEFORE 2020-03-01T16`. At once send 29 more such hours, at 1,000 reports of 1,400 flows a second. Memory fills again.
4. Wait 5 seconds, kill it, and start it with the same limit.

**Right answer.** It starts within 256 MB, as README.md says that `STET_MEMORY` limits its memory. It held 184 MB when it was killed.

**What it did.** It peaked at 288 MB (`VmHWM`) while starting, in each of four runs. It then came up with the right totals, and took reports and `FORGET`. With 10 ms syncs the peak was 270 MB, and with no delay it was 249 at most. At README.md's 430,000 flows a second, with 100 ms syncs, it was 238. A container with that limit might kill it at every start, but that couldn't be tried here.

### For the owner to decide
Each of these was tried. They come from how Stet's journal works, but README.md and NOTES.md don't warn of them. A small disk was imitated by failing any write that would take the folder past 90 MB.
- **The disk needs room for the data twice over, or a crash stops everything.** With 54 MB of data on that disk, it worked until it was killed. After that it logged `ready`, refused reports, and gave `ERR` to `HOUR`, `EXPORTERS` and `FORGET`. A clean restart didn't help, and only more disk did, as the log advised. README.md gives 45 bytes for each prefix and hour, and says only that `FORGET` fails on a disk that's "completely full". With no kill, `FORGET` worked there.
- **On such a disk, the records that show which two prefixes talked aren't erased.** Every checkpoint failed, with a line in the log, and single-flow records were still in the journal after two clean stops. NOTES.md says that they go about hourly.
- **A killed collector's journal that's cut short after its checkpoint opens as if it were whole.** That could be a backup that didn't finish. Two acknowledged reports were gone, a dropped hour was back, and `EXPORTERS` showed no gap. The log had one line if the cut was inside a record, and none if it was at the checkpoint's end. After a clean stop, every cut gave exit code 4.

### What was tried, and held
- The hourly checkpoint, in real time. An hour after a lone `FORGET` the disk space was back, and an idle collector's single-flow records were gone. A kill after that lost nothing.
- 427 rounds of reports and a `FORGET`, with an I/O error, a full disk or a kill injected at a random write, sync or truncation, and then a restart. No acknowledged report was lost or counted twice, and no `END` was undone.
- Journal files that were removed, cut or had a bit flipped, after a stop and after a kill. A folder reached by a link, and one that was moved, overwritten or removed while in use.
- `EXPORTERS`, `GAPS` and each verdict against a separate model, across restarts: 230,000 reports in no order, 38,000 exporters, and numbers at 0, 2^63 and 2^64 - 1. All 65,536 exporters at once, and 64 MB filled with gaps.
- `TOP 10000` over 60,000 hours from 1970 to 2106, with many ties, against a model. Prefix lengths of 0, 31, 96 and 127.
- A busy week during checkpoints, 12 rankings, 40 `HOUR`s and 100 `PREFIX`es. A router never waited over 0.3 seconds, though a new operator waited 18 behind the `PREFIX`es.
- Empty and largest datagrams, a router that's gone before its acknowledgment, listening on `0.0.0.0` and `[::]`, ports in use, and pipelined commands from a client that has shut its sending side.

Power cuts and a real full disk still haven't been tried.
