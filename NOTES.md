# Notes

## Rules that must always hold
1. **Nobody's address is kept.** No full address reaches the log, the files or any reply.
2. **A prefix is exactly the top bits of its address.** The rest are zero, and cutting it a second time changes nothing.
3. **No report is counted twice,** however often it arrives, and whenever the collector crashes.
4. **The totals add up.** An hour's total for a prefix is the sum of the accepted flows in it. A report counts whole or not at all.
5. **What the collector has told anyone stays true.** An acknowledged report, a total that an operator has seen, or an hour that an operator has seen to be gone, survives a crash. Only `FORGET` takes a total away, and it takes whole hours for good:
   - It drops all of the hours before the one that it names, at one moment, or else none. The hour that it names is never later than the collector's clock, and that hour and all later ones keep every byte.
   - Once it has given `END`, even with `hours=0`, every earlier hour stays empty, whatever reports, commands, restarts or crashes follow. A late report still counts as a whole, and its flows in dropped hours are gone with those hours. So an hour that's shown has all of its accepted flows.
6. **A gap is a report that's really missing.** It's listed until that report arrives, and no longer.
7. **A ranking is right.** Even while reports arrive, every byte is in exactly one listed group or in `rest`, those make `all`, and no group in `rest` outranks a listed one. When none are arriving, every figure is what adding up the `HOUR` replies would give.
8. **No reply that ends with `END` shows part of what one `FORGET` dropped as if it were all.** A ranking that a drop overtakes starts again.
9. **The collector stays within its memory limit,** running or starting, however the flows are spread, and answers `FORGET` however full it is.

## Other rules
- A flow counts in the hour of its own timestamp, however far that is from the collector's clock.
- The first copy of a report to arrive is the one that counts, even if a later one has other flows.
- A data folder keeps the prefix lengths that its first report was counted with. The collector won't start on it with others, since one block's traffic would be split between prefixes that overlap.
- A long reply isn't one snapshot. Reports are counted in the meantime, and each line was true at some time after the command came. In a ranking that goes for each prefix's total in each hour, so it may have part of a later report.
- A `PREFIX` reply that a drop overtakes ends with `ERR` only if it has already sent a page of 512 hours. A `FORGET` that removes no total disturbs no reply.
- Reports that arrive together are refused together if their new totals would take the memory past 70%. Flows that are scattered among many existing totals can take far more than their own size, and that memory stays taken even if they're refused. So they can fill the collector until the next `FORGET` or restart.
- A start that finds itself above 75% of the memory limit packs its totals more tightly as it goes. After a kill with memory full of scattered flows, that can make it several times slower.
- An hour whose flows were all of zero bytes had totals, and counts in `hours=`.
- `FORGET` has to write to the journal, unless an earlier one named that hour or a later one. If the disk is full, it gets `ERR` and drops nothing. If it gets `ERR` because a sync failed, or gets no reply, it may have dropped its hours, and it's safe to send it again.
- A block that's written as IPv4 inside IPv6, such as `::ffff:10.1.0.0/112`, is the IPv4 block, so `TOP` takes an IPv4 `/length` for it. No IPv6 block, even `::/0`, has IPv4 prefixes in it.
- Up to 32 rankings are made at once, and others wait their turn. Large ones, with a count in the hundreds or many hundreds of hours, also share a sixteenth of the memory limit. Each takes up to 2 MB of that until its reply has been sent, and waits if there's no room. It counts toward the 70% at which reports are refused.
- A ranking starts again when its client stops sending, among those that give way. They have 32 places of their own, and a thirty-second of the memory limit.
- An exporter may start at any number. A gap lies between its lowest and highest counted numbers, so reports that were lost at either end don't show until another arrives beyond them.
- The log takes 100 lines about gaps at once, and then one a second, and the next line says how many were skipped. Rejected datagrams, reports with flows in dropped hours and reports that could not be saved each have the same limit.
- Between checkpoints, the journal has the totals that each tenth of a second changed, which on a quiet network can show that two prefixes talked. A checkpoint erases that: after each start, about hourly or sooner, and at a clean stop if it takes under 20 seconds. If the one after a start fails, it's tried again every ten minutes.
- An operator's connection is closed after a minute of silence, or after a line that isn't a command. A line whose first word is `TOP` or `FORGET` is a command, even if the rest isn't text, and its `ERR` names the first part that's wrong or missing. A line of over 256 bytes gets `ERR`, and closes the connection unless it begins with the word `FORGET`. But a connection that opens with an HTTP request line, such as `TOP / HTTP/1.1` or `FORGET / HTTP/1.1`, is closed with no reply.
