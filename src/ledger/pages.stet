// Reads the totals in order, a page at a time. Given none to start after, each of these starts at
// the beginning.
part of ledger

fn first_rows(take rest: Iter<Slot, Total>, limit: Size) -> List<Row> {
  proved require rest.is_valid() and not rest.is_reversed()
  spec all = (old rest).entries()
  claim result.size == min(limit, all.size)
  claim every i, row in result { row.slot == all[i].key and row.total == all[i].value }
  claim every entry in all { has_or_leaves_for_later(result, entry.key, limit) }

  var rows = List<Row>()
  while rows.size < limit and rest.next() is some(entry) {
    rows.push(Row { slot: entry.key, total: entry.value })
  }

  rows
}

spec fn is_in_order(rows: [Row]) -> Bool {
  every j in 0..rows.size {
    every i in 0..j { rows[i].slot < rows[j].slot }
  }
}

// `rows` are real totals, each once and in order.
spec fn Ledger.has_rows(self, rows: [Row]) -> Bool {
  is_in_order(rows) and every row in rows { @totals.get(row.slot) == row.total }
}

// A page has `slot`, unless it filled up before it got there.
spec fn has_or_leaves_for_later(page: [Row], slot: Slot, limit: Size) -> Bool {
  page.any(row => row.slot == slot) or (page.size == limit and page.all(row => row.slot < slot))
}

pub fn Ledger.rows_after(self, slot: Slot?, limit: Size) -> List<Row> {
  claim result.size <= limit and @has_rows(result)
  claim if slot is some(last) {
    every row in result { last < row.slot }
  }

  claim every entry in @totals.entries() {
    if slot is not some(last) or last < entry.key {
      has_or_leaves_for_later(result, entry.key, limit)
    }
  }

  rest = if slot is some(after) { @totals.iter().greater_than(after) } else { @totals.iter() }
  first_rows(rest, limit)
}

spec fn is_left_to_list(slot: Slot, hour: Hour, after: Prefix?) -> Bool {
  slot.hour == hour and (after is not some(last) or last < slot.prefix)
}

pub fn Ledger.hour_rows_after(self, hour: Hour, after: Prefix?, limit: Size) -> List<Row> {
  claim result.size <= limit and @has_rows(result)
  claim every row in result { is_left_to_list(row.slot, hour, after) }
  claim every entry in @totals.entries() {
    if is_left_to_list(entry.key, hour, after) { has_or_leaves_for_later(result, entry.key, limit) }
  }

  rest = match after {
    some(last) => @totals.iter().greater_than(Slot { hour, prefix: last })
    none => @totals.iter().at_least(Slot { hour, prefix: prefix.lowest })
  }

  rows = first_rows(rest, limit)
  page = rows.filter(row => row.slot.hour == hour)
  prove @has_rows(rows)
  proof filtering_keeps_order(rows, hour)
  prove every row in rows { row.slot.hour >= hour }
  prove every entry in @totals.entries() {
    if is_left_to_list(entry.key, hour, after) { has_or_leaves_for_later(rows, entry.key, limit) }
  }

  prove if rows.all(row => row.slot.hour == hour) { page == rows }
  page
}

spec fn is_inside(slot: Slot, hour: Hour, block: Prefix) -> Bool {
  slot.hour == hour and slot.prefix.lies_in(block)
}

// `sum` is the sum of all the entries for `block` in `hour`, and is none only if there aren't any.
spec fn is_sum_of(sum: Total?, entries: [Entry<Slot, Total>], hour: Hour, block: Prefix) -> Bool {
  total = sum else Total {}
  (sum is none) == entries.all(entry => not is_inside(entry.key, hour, block))
    and total.sent
      == entries.sum(entry => if is_inside(entry.key, hour, block) { entry.value.sent } else { 0 })
    and total.received == entries.sum(entry => if is_inside(entry.key, hour, block) {
      entry.value.received
    } else {
      0
    })
}

// The next hour that has any totals, and the sum of those inside `block` if there are any.
pub fn Ledger.block_total_after(self, block: Prefix, after: Hour?) -> (Hour, Total?)? {
  claim every entry in @totals.entries() {
    if after is not some(last) or last < entry.key.hour {
      result is some((next, _)) and next <= entry.key.hour
    }
  }

  claim if result is some((next, sum)) {
    (after is not some(last) or last < next) and is_sum_of(sum, @totals.entries(), next, block)
  }

  start = if after is some(last) { try Hour.of(last + 1) } else { 0 }
  var later = @totals.iter().at_least(Slot { hour: start, prefix: prefix.lowest })
  next = (try later.next()).key.hour
  (next, @block_total(block, next))
}

fn Ledger.block_total(self, block: Prefix, hour: Hour) -> Total? {
  claim is_sum_of(result, @totals.entries(), hour, block)

  first = Slot { hour, prefix: block }
  spec all = @totals.entries()
  spec var at = sorted.count_below(all, first)
  proof @totals.is_ascending_when_valid()
  proof none_is_inside_before(all, hour, block)
  proof others_add_nothing(none, all, 0, at, hour, block)

  var sum: Total? = none
  for entry in @totals.iter().at_least(first) {
    invariant 0 <= at <= all.size and identical(_rest.entries(), all[at..])
    invariant is_sum_of(sum, all[..at], hour, block)  // The sum is right for the entries so far.

    prove at < all.size and identical(entry, all[at])  // So the lemmas below are about this entry.
    if entry.key.hour != hour or not block.contains(entry.key.prefix) {
      proof none_is_inside_after(all, at, hour, block)
      proof others_add_nothing(sum, all, at, all.size, hour, block)
      break
    }

    spec before = sum
    sum = entry.value.plus(sum else Total {})

    // Without this the proof takes a long search.
    proof one_more_is_added(before, sum, all, at, hour, block)
    spec at += 1
  }

  sum
}

// `next` is the slot that follows the rows in the ledger, whatever its hour or prefix.
pub data BlockPage { rows: List<Row>, next: Slot? }

// The totals from `start` on, for as long as they're in its hour and inside `block`.
pub fn Ledger.block_rows_from(self, start: Slot, block: Prefix, limit: Size) -> BlockPage {
  // The rows and `next` are just what the ledger has from `start` on, with nothing between them.
  spec later = @totals.entries()[sorted.count_below(@totals.entries(), start)..]
  claim result.rows.size <= later.size and result.next == later.get(result.rows.size)?.key
  claim every i, row in result.rows { row.slot == later[i].key and row.total == later[i].value }
  claim if result.next is some(slot) { start <= slot }

  claim result.rows.size <= limit
  claim every row in result.rows { is_inside(row.slot, start.hour, block) }
  claim if result.next is some(slot) and is_inside(slot, start.hour, block) {
    result.rows.size == limit
  }

  proof @totals.is_ascending_when_valid()
  var rows = List<Row>()
  for entry in @totals.iter().at_least(start) {
    invariant rows.size <= min(limit, later.size) and identical(_rest.entries(), later[rows.size..])

    if rows.size == limit or entry.key.hour != start.hour or not block.contains(entry.key.prefix) {
      return BlockPage { rows, next: entry.key }
    }

    rows.push(Row { slot: entry.key, total: entry.value })
  }

  BlockPage { rows, next: none }
}
