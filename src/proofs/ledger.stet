// Lemmas that the ledger's proofs use.
part of ledger

// ## A block's sum

proof fn none_is_inside_before(all: [Entry<Slot, Total>], hour: Hour, block: Prefix) {
  spec skipped = sorted.count_below(all, Slot { hour, prefix: block })
  claim every i in 0..skipped { not is_inside(all[i].key, hour, block) }

  prove every i in 0..skipped { not is_inside(all[i].key, hour, block) } by {
    prefix.contents_are_together(block, block, all[i].key.prefix)
  }
}

proof fn first_not_below(all: [Entry<Slot, Total>], slot: Slot) {
  claim if all.get(sorted.count_below(all, slot)) is some(entry) { not sorted.lt(entry.key, slot) }

  if all.size > 0 { first_not_below(all[1..], slot) }
}

proof fn none_is_inside_after(all: [Entry<Slot, Total>], at: Int, hour: Hour, block: Prefix) {
  spec skipped = sorted.count_below(all, Slot { hour, prefix: block })

  require sorted.is_ascending(all),
    skipped <= at < all.size,
    not is_inside(all[at].key, hour, block)

  claim every i in at..all.size { not is_inside(all[i].key, hour, block) }

  first_not_below(all, Slot { hour, prefix: block })
  prove all[skipped].key <= all[at].key
  prove every i in at..all.size { not is_inside(all[i].key, hour, block) } by {
    prove all[at].key <= all[i].key
    prefix.contents_are_together(block, all[at].key.prefix, all[i].key.prefix)
  }
}

proof fn others_add_nothing(
  sum: Total?,
  all: [Entry<Slot, Total>],
  from: Int,
  to: Int,
  hour: Hour,
  block: Prefix,
) {
  require 0 <= from <= to <= all.size, is_sum_of(sum, all[..from], hour, block)
  require every i in from..to { not is_inside(all[i].key, hour, block) }
  claim is_sum_of(sum, all[..to], hour, block)
}

proof fn one_more_is_added(
  before: Total?,
  after: Total?,
  all: [Entry<Slot, Total>],
  at: Int,
  hour: Hour,
  block: Prefix,
) {
  require 0 <= at < all.size,
    is_sum_of(before, all[..at], hour, block),
    is_inside(all[at].key, hour, block)
  require after is some(total)
    and total.sent == (before?.sent else 0) + all[at].value.sent
    and total.received == (before?.received else 0) + all[at].value.received
  claim is_sum_of(after, all[..at + 1], hour, block)
}

// ## Counting

proof fn repeats_add_nothing(reports: [Report], verdicts: [Verdict]) {
  claim if every verdict in verdicts { verdict is :repeat } {
    accepted(reports, verdicts).size == 0
  }
}

// ## Pages

proof fn filtering_keeps_order(rows: [Row], hour: Hour) {
  require is_in_order(rows)
  claim is_in_order(rows.filter(row => row.slot.hour == hour))
}
