// Keeps the ledger within the memory limit, as it counts and as it's replayed.
//
// How much memory a new total takes depends on where it falls. Most take about their own size, but
// one in the midst of others can split a block of hundreds, and a batch can split every block.
part of ledger

const rows_per_memory_check = 16

// The two differ at most in how they're laid out in memory.
pub spec fn has_same_contents(a: Ledger, b: Ledger) -> Bool {
  identical(a.seen, b.seen)
    and a.cutoff == b.cutoff
    and every slot: Slot { a.totals.get(slot) == b.totals.get(slot) }
}

// `after` is `before` with a total of zero in each of `added`, where it had none.
pub spec fn has_made_room(before: Ledger, after: Ledger, added: [Slot]) -> Bool {
  identical(after.seen, before.seen) and after.cutoff == before.cutoff and every slot: Slot {
    if added.has(slot) {
      before.totals.get(slot) is none and after.totals.get(slot) == Total {}
    } else {
      after.totals.get(slot) == before.totals.get(slot)
    }
  }
}

// Puts a zero in each of the rows' slots that's new, so that applying them will take no more
// memory, and returns those slots. Either apply the rows next, or call `give_back`. It returns none
// as soon as the memory has no room for `spare` more bytes.
pub fn Ledger.make_room(edit self, rows: [Row], spare: Size) -> List<Slot>? {
  claim (result is none) == config.has_memory_for_growth returned false
  claim if result is some(added) {
    has_made_room(old self, self, added)
      and every slot in added { rows.any(row => row.slot == slot) }
  } else {
    has_same_contents(old self, self)
  }

  var added = List<Slot>()
  for row in rows {
    invariant has_made_room(old self, self, added)

    if row.slot.hour < @cutoff.first_kept or @totals.has(row.slot) { continue }
    _ = @totals.put(row.slot, Total {})
    added.push(row.slot)
    if not config.has_memory_for_growth(spare) {
      @give_back(added)
      return none
    }
  }

  added
}

pub fn Ledger.give_back(edit self, added: [Slot]) {
  claim identical(@seen, old @seen) and @cutoff == old @cutoff
  claim every slot: Slot {
    @totals.get(slot) == if added.has(slot) { none } else { (old @totals).get(slot) }
  }

  for at, each in added {
    invariant every slot: Slot {
      @totals.get(slot) == if added[..at].has(slot) { none } else { (old @totals).get(slot) }
    }

    _ = @totals.remove(each)
  }
}

fn Ledger.repack(edit self) {
  claim has_applied(old self, self, Changes {})

  packing.repack(edit @totals)
  @seen.repack()
  @packed_bytes = packing.memory_in_use()
}

// Applies changes that can't be refused. They fitted when they were made, but a checkpoint comes
// back in full blocks, so they can split many that had room then.
pub fn Ledger.restore(edit self, changes: Changes) {
  claim has_applied(old self, self, changes)

  @seen.add_all(changes.runs)
  if packing.is_due(@packed_bytes) { @repack() }
  var done = 0
  while done < changes.rows.size {
    invariant has_applied(old self, self, Changes {
      runs: changes.runs,
      rows: changes.rows[..done],
    })

    end = min(done + rows_per_memory_check, changes.rows.size)
    @set_totals(changes.rows[done..end])
    if packing.is_due(@packed_bytes) { @repack() }
    done = end
  }
}
