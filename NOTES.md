# Notes

## Open questions
- **How long are totals kept?** The spec names no end, so they're kept for good, in memory and on disk. When memory runs short, new reports are refused until the collector gets more memory or a new data folder.
- **What does a router do when it reboots?** A sequence number is counted at most once, ever, so a router has to carry on from a higher number or take a new id. One that starts again from 1 has its reports taken for repeats.
- **Who may send reports?** The spec has no keys, so anyone who can reach the UDP port can add to the totals, or use up a router's sequence numbers. Keep the port on a network that only routers reach.
- **How long may a prefix be?** Only lengths that keep a whole address are refused (/32 and /128). A /31 or a /127 hides very little, and that's left to the operator.
- **Does the campus put IPv4 addresses inside IPv6 ones in other ways?** Only 6to4 and Teredo prefixes are shortened. NAT64 or 6rd under a network's own prefix can't be told from the address, and there a prefix can name one IPv4 host. For NAT64 that takes a `--v6-prefix` of 64 or more. For 6rd the default can do it: under 2001:db8::/32, with the campus's own /16 left out, the host x.y.2.77 is kept as 2001:db8:24d::/48. The remedy today is a shorter `--v6-prefix` for everyone. The alternative is an option that names those ranges.

## Rules that must always hold
1. **Nobody's address is kept.** No full address reaches the log, the files or any reply.
2. **A prefix is exactly the top bits of its address.** The rest are zero, and cutting it a second time changes nothing.
3. **No report is counted twice,** however often it arrives, and whenever the collector crashes.
4. **The totals add up.** An hour's total for a prefix is the sum of the accepted flows in it. A report counts whole or not at all.
5. **What the collector has told anyone stays true.** An acknowledged report, or a total that an operator has seen, survives a crash.
6. **A gap is a report that's really missing.** It's listed until that report arrives, and no longer.

## Other rules
- A 6to4 or Teredo address has an IPv4 address near its top. Its prefix is shortened, if need be, to keep no more of that than an IPv4 prefix does. So by default a 6to4 prefix is a /40.
- A flow counts in the hour of its own timestamp, however far that is from the collector's clock.
- The first copy of a report to arrive is the one that counts, even if a later one has other flows.
- A data folder keeps the prefix lengths that its first report was counted with. The collector won't start on it with others, since one block's traffic would be split between prefixes that overlap.
- A long reply isn't one snapshot. Each line was true at some time after the command came, and reports are counted in the meantime.
- An exporter may start at any number. A gap lies between its lowest and highest counted numbers, so reports that were lost at either end don't show until another arrives beyond them.
- The log takes 100 lines about gaps at once, and then one a second, and the next line says how many were skipped. Rejected datagrams and reports that could not be saved each have the same limit.
- Between checkpoints, the journal has the totals that each tenth of a second changed, which on a quiet network can show that two prefixes talked. A checkpoint erases that: after each start, about hourly or sooner, and at a clean stop if it takes under 20 seconds. If the one after a start fails, it's tried again every ten minutes.
- An operator's connection is closed after a minute of silence, or after a line that isn't a command.
