// The ledger that all tasks share, and the journal that brings it back after a restart.
import bytes { Bytes }
import system
import server/config
import server/wal
import ./cutoff { Cutoff }
import ./hour { Hour }
import ./ledger { BlockPage, Changes, Ledger, Plan, Row, Slot, Total }
import ./prefix { Lengths, Prefix }
import ./report_set { ExporterRun }
import ./sequences { Run, Sequence, Summary }
import ./wire { Exporter, Report, Verdict }

const journal_name = "totals"
const rows_per_record = 4_096  // In a checkpoint, between which other tasks get a turn.

// The most that a run of sequence numbers can add to the memory, by splitting a block of them.
const max_bytes_per_run = 16 << 10

// The journal and its checkpoints hold nothing else. A record has sequence numbers together with
// the totals that include them, so a crash keeps both or neither. One with `forget_before` drops
// the earlier hours for good instead, and has no changes.
data Record { lengths: Lengths, changes: Changes, forget_before: Hour? = none }
Record is Bytes

pub type Books { lengths: Lengths, ledger: Ledger }

pub shared port Store = Books {
  count,
  journal_and_drop_before,
  cutoff,
  next_exporter,
  runs_from,
  summary_after,
  gaps_above,
  rows_after,
  hour_rows_after,
  block_total_after,
  block_rows_from,
}

// The reports' flows in the hours before `first_kept` were left out.
pub data Counted { verdicts: List<Verdict>, new_gaps: List<ExporterRun>, first_kept: Hour }

pub type NotCounted = out_of_memory | disk(system.FsError)

// Opens the journal in `folder`, and replays it.
pub fn open(folder: Path, lengths: Lengths) -> (Books, wal.Writer) {
  claim if succeeds { result.0.lengths == lengths }

  var books = Books { lengths, ledger: Ledger.new() }, has_looked_ahead = false
  journal = wal.open(folder, journal_name, encoded => {
    if not has_looked_ahead and not config.has_memory_for_growth() {
      has_looked_ahead = true
      books.replay_drops(folder)
    }

    books.replay(encoded)
  })

  // With other lengths, one block's traffic would be split between prefixes that overlap.
  if books.lengths != lengths {
    fail config.exit_error(
      2,
      "this data folder needs --v4-prefix {books.lengths.v4} --v6-prefix {books.lengths.v6}",
    )
  }

  (books, journal)
}

// Whether `encoded` is a record, and `after` is `before` with just that record applied.
spec fn has_replayed(before: Books, after: Books, encoded: [u8]) -> Bool {
  bytes.try_decode<Record>(encoded) is some(record) and match record.forget_before {
    some(first_kept) => after.lengths == before.lengths
      and ledger.has_forgotten(before.ledger, after.ledger, first_kept)
    none => after.lengths == record.lengths
      and ledger.has_applied(before.ledger, after.ledger, record.changes)
  }
}

// Returns false if `encoded` isn't a record.
fn Books.replay(edit self, encoded: [u8]) -> Bool {
  claim result == (bytes.try_decode<Record>(encoded) is not none)
  claim if result { has_replayed(old self, self, encoded) } else { identical(self, old self) }

  record = bytes.try_decode<Record>(encoded) else return false
  match record.forget_before {
    // It may come before any report, so it doesn't settle the folder's lengths.
    some(first_kept) => _ = @ledger.drop_before(first_kept)
    none => {
      @lengths = record.lengths
      @ledger.restore(record.changes)
    }
  }

  true
}

// An earlier build's checkpoint can have both the hours that a later record drops, and the totals
// that took their room. Drops last for good, so it does no harm to replay them early.
fn Books.replay_drops(edit self, folder: Path) {
  wal.read(folder, journal_name, encoded => {
    record = bytes.try_decode<Record>(encoded) else return false
    if record.forget_before is some(first_kept) { _ = @ledger.drop_before(first_kept) }
    true
  }) catch _ {}  // The journal is being opened, and that reports what's wrong with it.
}

spec fn is_unchanged(before: Books, after: Books) -> Bool {
  after.lengths == before.lengths and ledger.has_same_contents(before.ledger, after.ledger)
}

// Counts the reports that are new. If it fails, none was counted. Call `wait_until_saved` before
// you tell anyone the verdicts.
fn Books.count(edit self, reports: [Report]) -> Counted fails NotCounted {
  claim if fails { is_unchanged(old self, self) }
  claim if succeeds {
    ledger.has_counted(old @ledger, @ledger, reports, result.verdicts)
  }

  claim @lengths == old @lengths

  // It refuses only when memory or the disk does.
  claim fails == (config.has_memory_for_growth returned false or wal.write failed _)

  // The ledger changes only after one record is written, and just as replaying it would.
  claim before Ledger.apply(_, _) { wal.write returned _ }
  claim wal.write.calls.size <= 1
  claim if not wal.write returned _ { is_unchanged(old self, self) }
  claim every wal.write(encoded) returned _ { succeeds and has_replayed(old self, self, encoded) }

  Plan { changes, verdicts } = @ledger.plan(reports)
  first_kept = @ledger.cutoff.first_kept
  if changes.runs.is_empty() { return Counted { verdicts, new_gaps: [], first_kept } }
  run_bytes = changes.runs.size * max_bytes_per_run
  if not config.has_memory_for_growth(run_bytes) { fail :out_of_memory }

  // A record can't be taken back, so the memory that it needs is taken before it's written.
  added = @ledger.make_room(changes.rows, run_bytes) else fail :out_of_memory
  new_gaps = @ledger.seen.gaps_opened_by(changes.runs)
  record = Record { lengths: @lengths, changes }
  _ = wal.write(bytes.encode(record)) catch reason {
    @ledger.give_back(added)
    fail :disk(reason)
  }

  @ledger.apply(record.changes)
  Counted { verdicts, new_gaps, first_kept }
}

// Drops the hours before `first_kept` for good, and returns how many of them had totals.
// Call `wait_until_saved` before you tell anyone, even that there were none.
fn Books.journal_and_drop_before(edit self, first_kept: Hour) -> Size fails system.FsError {
  claim if fails { identical(self, old self) }
  claim if succeeds {
    ledger.has_forgotten(old @ledger, @ledger, first_kept)
      and result == (old @ledger).count_hours_before(first_kept)
  }

  claim @lengths == old @lengths

  // It refuses only when the disk does, however full the memory is.
  claim fails == wal.write failed _

  // The ledger changes only after one record is written, and just as replaying it would.
  claim before Ledger.drop_before(_, _) { wal.write returned _ }
  claim wal.write.calls.size <= 1
  claim if not wal.write returned _ { identical(self, old self) }
  claim every wal.write(encoded) returned _ { succeeds and has_replayed(old self, self, encoded) }

  if first_kept <= @ledger.cutoff.first_kept { return 0 }
  _ = wal.write(bytes.encode(drop_record(@lengths, first_kept)))
  @ledger.drop_before(first_kept)
}

fn drop_record(lengths: Lengths, first_kept: Hour) -> Record {
  Record { lengths, changes: Changes {}, forget_before: first_kept }
}

fn Books.cutoff(self) -> Cutoff { @ledger.cutoff }

// Waits until all that the store has shown so far would survive a power failure. Returns false if
// the disk is failing.
pub fn wait_until_saved() -> Bool {
  claim any wal.last_seq() returned newest { wal.wait_synced(newest) returned result }

  wal.wait_synced(wal.last_seq())
}

fn Books.next_exporter(self, after: Exporter?) -> Exporter? { @ledger.seen.next_exporter(after) }

fn Books.runs_from(self, exporter: Exporter, number: Sequence, limit: Size) -> List<Run> {
  claim result.size <= limit

  @ledger.seen.runs_from(exporter, number, limit)
}

fn Books.summary_after(self, exporter: Exporter?) -> (Exporter, Summary)? {
  @ledger.seen.summary_after(exporter)
}

fn Books.gaps_above(self, exporter: Exporter, number: Sequence, limit: Size) -> List<Run>? {
  @ledger.seen.gaps_above(exporter, number, limit)
}

fn Books.rows_after(self, slot: Slot?, limit: Size) -> List<Row> {
  claim result.size <= limit

  @ledger.rows_after(slot, limit)
}

fn Books.hour_rows_after(self, hour: Hour, after: Prefix?, limit: Size) -> List<Row> {
  @ledger.hour_rows_after(hour, after, limit)
}

fn Books.block_total_after(self, block: Prefix, after: Hour?) -> (Hour, Total?)? {
  @ledger.block_total_after(block, after)
}

fn Books.block_rows_from(self, start: Slot, block: Prefix, limit: Size) -> BlockPage {
  claim if result.next is some(slot) { start <= slot }

  @ledger.block_rows_from(start, block, limit)
}

// Returns false if it was cut short.
fn put_runs(checkpoint: wal.Checkpoint, lengths: Lengths, exporter: Exporter) -> Bool {
  var from: Sequence = 0
  loop {
    runs = Store.runs_from(exporter, from, rows_per_record)
    changes = Changes { runs: runs.map(run => ExporterRun { exporter, run }) }
    checkpoint.put(bytes.encode(Record { lengths, changes }))
    if not checkpoint.yield_now() { return false }

    // An empty page might never come, since a busy exporter's last run keeps growing.
    if runs.size < rows_per_record { return true }
    from = runs[rows_per_record - 1].last.checked_add(1) else return true
  }
}

// Reports are still counted while this runs, so it may put some of their changes and not others.
// That's safe because their records are replayed afterward, and hold totals and not amounts to add.
// A drop is put before the next page, which may have totals that only fit in the room that it made.
fn write_checkpoint(checkpoint: wal.Checkpoint, lengths: Lengths) -> Bool {
  // It reports success unless it was cut short, and only once it has read to the end.
  claim result == (wal.Checkpoint.yield_now never returned false)
  claim if result { last Store.next_exporter returned none }
  claim if result { last Store.rows_after returned rows and rows.is_empty() }
  claim before wal.Checkpoint.put(_, encoded) {
    bytes.try_decode<Record>(encoded) is some(record)
      and record.lengths == lengths
      and if record.forget_before is some(end) {
        last Store.cutoff returned latest and end == latest.first_kept
      }
  }

  // Memory may be nearly full, so it never copies more than a page out of the store.
  claim never uses Store except [
    Store.cutoff,
    Store.next_exporter,
    Store.runs_from,
    Store.rows_after,
  ]
  claim before Store.runs_from(_, _, limit) { limit <= rows_per_record }
  claim before Store.rows_after(_, limit) { limit <= rows_per_record }

  var exporter: Exporter? = none
  while Store.next_exporter(exporter) is some(next) {
    exporter = next
    if not put_runs(checkpoint, lengths, next) { return false }
  }

  var slot: Slot? = none, last_drop: Hour = 0
  loop {
    first_kept = Store.cutoff().first_kept
    if first_kept > last_drop {
      checkpoint.put(bytes.encode(drop_record(lengths, first_kept)))
    }

    last_drop = first_kept

    rows = Store.rows_after(slot, rows_per_record)
    slot = (rows.last() else return true).slot
    checkpoint.put(bytes.encode(Record { lengths, changes: Changes { rows } }))
    if not checkpoint.yield_now() { return false }
  }
}

// Syncs the journal and makes its checkpoints, until it's canceled.
pub fn run_journal(lengths: Lengths) {
  wal.run_writer(
    checkpoint => write_checkpoint(checkpoint, lengths),
    encoded => bytes.try_decode<Record>(encoded) is not none,
  )
}
