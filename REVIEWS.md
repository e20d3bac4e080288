# Reviews

## 2027-01-07, at d38cc05
One bug was found. No total was seen to be lost, wrong or counted twice.

### Bug: three late reports can overrun a small memory limit, and then `FORGET` gets no answer
**Input.** Start with `STET_MEMORY=64M`, the default lengths and a new folder. In every flow the source and the destination are the same address, and the size is 1 byte. Reports have up to 1,400 flows, and are sent three at a time.
1. For each of the 26 hours from 2020-03-01T00, send 20,000 flows, for the addresses 11.0.0.1 + 512 × i in order of i. All are acknowledged, and the process holds 47 MB.
2. Send three more reports together, as a router with a backlog might. For each of the first 21 hours they have 200 flows, for the addresses 11.0.1.1 + 51,200 × i.
3. Send `FORGET BEFORE 2020-03-01T20`.

**Right answer.** `forgot hours=20` and `END`, whether the three reports were counted or refused. The ticket says that `FORGET` "works when memory is full, and the room that it frees is used for new reports without a restart". README.md says that too, and that `STET_MEMORY` limits the memory.

**What it did.** It acknowledged the three reports and grew to 68 MB, which is over the limit.
- The operator's connection was reset. A second one got no reply in 20 seconds, and new reports got no acknowledgment.
- The log filled with `task stopped: Memory: there isn't enough memory left`.
- After a kill and a start, it logged `ready` and still answered neither `PREFIX` nor `FORGET`. Another kill and start cured it, and so did a clean stop and a start.

It happened in each of three runs, and also with 25 hours in step 1, but not with 24. When the late flows were spread at random over the prefixes and hours, 22 hours were enough, and `EXPORTERS` was still unanswered after about two minutes. It happened with no late flows too, when random addresses flooded a single hour across 13 clean restarts. One try each at 128M and 256M didn't lock up, though the first reached its limit. The build from before `FORGET` locks up in the same way.

### For the owner to decide
Each of these was tried. README.md or NOTES.md names it, except for who may send `FORGET`.
- **The query port asks nobody who they are, and now it can erase.** So any account on the machine can drop everything before the current hour, though the files are private. The log had no line about any `FORGET`.
- **A late flow brings back a dropped hour.** `HOUR` then shows only that flow's 9 bytes, as if the hour had been quiet. This is the open question in NOTES.md.
- **A `PREFIX` reply that a drop overtakes has a hole, and still ends with `END`.** While 144 of 168 hours were dropped, one listed 59 hours, of which 24 were the ones kept. `HOUR` gives `ERR` in that case.
- **`FORGET` can't free hours in the future.** Reports dated 2072 filled 64 MB until one was refused, and `FORGET BEFORE` the current hour gave `hours=0`. A router with a wrong clock could do that, and the only cures are more memory or a new folder.
- **`FORGET` can't help once the journal can't grow.** Under a limit on file size it got `ERR` each time, just when the space was wanted. A disk that's really full wasn't tried.
- **A router that starts again from 1 loses its traffic.** Its new report was acknowledged as a repeat.
- **6rd can keep a host's address at the default length.** A flow from 2001:db8:24d::1 is listed as 2001:db8:24d::/48, which in README.md's example is the host x.y.2.77.
- **`FORGET / HTTP/1.1` as a connection's first line closes it with no reply,** where the ticket asks for `ERR`. So does `FORGET` after 260 spaces, with an `ERR`. Neither drops anything.

### What was tried, and held
- Random reports, drops and queries against a separate model: about 2,600 bursts of reports, 580 drops, 890 kills or clean stops, and 2,000 checks of `HOUR`, `PREFIX` and `TOP`. They had ties, zero and 2^64 - 1 bytes, both families, 6to4, Teredo and `EXCEPT`.
- A busy week (168 hours of 84,000 prefixes), with two `FORGET`s at once during a ranking and a slowly read `HOUR`, and then two kills. A router waited 0.13 s, the ranking had just the kept hours, and a clean stop gave back the disk space.
- Filling 64 MB in ascending, descending and random order, and with the hours mixed, and then dropping half and refilling, four times over.
- Folders from the build before `FORGET`, both stopped and killed. Other prefix lengths on an emptied folder, and two collectors on one folder.
- The first, last, current and next hours, dates that don't exist, odd spaces and bytes, lines of 256 bytes to 5 MB, a line with no end, and `FORGET` inside an HTTP request.

Power cuts and the hourly checkpoint weren't tried.
