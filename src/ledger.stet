// All that the collector remembers: which reports it has counted, and the totals.
part ledger/counting, ledger/memory, ledger/forgetting, ledger/pages
part proofs/ledger, proofs/ledger_rules

import sorted { Entry, Iter, SortedMap }
import server/config
import ./cutoff { Cutoff }
import ./hour { Hour }
import ./packing
import ./prefix { Prefix }
import ./report_set { ExporterRun, ReportSet, marks }
import ./sequences { Run }
import ./wire { Flow, Report, ReportId, Verdict }

pub data Slot { hour: Hour, prefix: Prefix }
pub Slot is Ordered

// In bytes.
pub data Total { sent: i128 = 0, received: i128 = 0 }

pub fn Total.plus(self, other: Total) -> Total {
  Total { sent: @sent + other.sent, received: @received + other.received }
}

// The maps are sorted, so they don't tell which two prefixes arrived together in a flow.
pub type Ledger {
  pub readonly seen: ReportSet = ReportSet.new(),
  totals: SortedMap<Slot, Total> = SortedMap.new(),
  pub readonly cutoff: Cutoff = Cutoff {},
  packed_bytes: Int = 0,  // The memory in use after the last `repack`, unless a drop came since.
}
  claim @totals.is_valid()
  claim every slot: Slot {
    if slot.hour < @cutoff.first_kept { @totals.get(slot) is none }
  }
  claim @cutoff.emptied_before <= @cutoff.first_kept

pub data Row { slot: Slot, total: Total }

// Sequence numbers to remember, and totals to set.
pub data Changes { runs: List<ExporterRun> = [], rows: List<Row> = [] }

// It has a verdict for each report, in order.
pub data Plan { changes: Changes, verdicts: List<Verdict> }

pub fn Ledger.new() -> Ledger {
  // The other claims say how much a total grows. This says what it grows from.
  claim every slot: Slot { result.total(slot) == Total { sent: 0, received: 0 } }
  claim every id: ReportId { not result.holds(id) }
  claim result.cutoff == Cutoff { first_kept: 0, emptied_before: 0 }

  Ledger {}
}

pub spec fn Ledger.holds(self, id: ReportId) -> Bool { @seen.holds(id) }

fn Ledger.total(self, slot: Slot) -> Total { @totals.get(slot) else Total {} }
