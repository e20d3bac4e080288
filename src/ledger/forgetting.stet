// Drops old hours for good.
part of ledger

// `after` is `before` without its totals for the hours before `first_kept`, and with all else. It
// keeps none of those hours, nor any that `before` had dropped.
pub spec fn has_forgotten(before: Ledger, after: Ledger, first_kept: Hour) -> Bool {
  identical(after.seen, before.seen)
    and after.cutoff.first_kept == max(before.cutoff.first_kept, first_kept)
    and after.cutoff.emptied_before
      == (if before.hours_before(first_kept) > 0 {
        first_kept
      } else {
        before.cutoff.emptied_before
      })
    and every slot: Slot {
      after.totals.get(slot) == if slot.hour < first_kept { none } else { before.totals.get(slot) }
    }
}

spec fn Ledger.has_totals_in(self, hour: Int) -> Bool {
  any entry in @totals.entries() { entry.key.hour == hour }
}

// How many of the hours before `end` have totals.
spec fn Ledger.hours_before(self, end: Int) -> Int {
  claim result >= 0

  if end <= 0 {
    0
  } else {
    @hours_before(end - 1) + if @has_totals_in(end - 1) { 1 } else { 0 }
  }
}

pub fn Ledger.count_hours_before(self, end: Hour) -> Size {
  claim result == @hours_before(end)
  claim if end <= @cutoff.first_kept { result == 0 }

  var count = 0, start: Hour = 0
  loop {
    invariant start <= end and count == @hours_before(start)

    var later = @totals.iter().at_least(Slot { hour: start, prefix: prefix.lowest })
    next = (later.next() else return count).key.hour
    if next >= end { return count }
    count += 1
    start = next + 1
  }
}

// Returns how many of the hours had totals. The sequence numbers stay, or a report that's sent
// again would be counted again.
pub fn Ledger.drop_before(edit self, first_kept: Hour) -> Size {
  claim has_forgotten(old self, self, first_kept)
  claim result == (old self).count_hours_before(first_kept)

  hours = @count_hours_before(first_kept)
  @totals.remove_range(
    Slot { hour: 0, prefix: prefix.lowest },
    Slot { hour: first_kept, prefix: prefix.lowest },
  )
  if first_kept > @cutoff.first_kept { @packed_bytes = 0 }
  @cutoff.first_kept = max(@cutoff.first_kept, first_kept)
  if hours > 0 { @cutoff.emptied_before = first_kept }
  hours
}
