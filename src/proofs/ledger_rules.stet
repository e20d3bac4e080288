// Rules that span several of the ledger's steps. Nothing calls these, and they're here to be
// proved.
part of ledger

// Once reports are counted, neither replaying their changes nor sending them again adds anything.
pub fn nothing_counts_twice(take ledger: Ledger, reports: [Report], slot: Slot) -> Bool {
  claim result

  changes = ledger.plan(reports).changes
  ledger.apply(changes)
  once = ledger.total(slot)
  ledger.apply(changes)
  ledger.total(slot) == once and ledger.plan(reports).verdicts.all(verdict => verdict is :repeat)
}

// Neither a later drop nor any changes put a total in a dropped hour.
pub fn dropped_hours_stay_empty(
  take ledger: Ledger,
  first_kept: Hour,
  named_later: Hour,
  changes: Changes,
  slot: Slot,
) -> Bool {
  claim result

  _ = ledger.drop_before(first_kept)
  _ = ledger.drop_before(named_later)
  ledger.apply(changes)
  slot.hour >= first_kept or ledger.totals.get(slot) is none
}
