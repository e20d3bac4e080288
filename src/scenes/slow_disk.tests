// Nobody waits long for a slow disk. While reports keep coming, the journal always has a record
// that isn't saved yet.
import tasks
import server/scenarios { set_disk_fault, wait }
import ../hour
import ../router { flow_in, report }
import ./steps { ask, keep_reporting, post, with_collector }

with scenarios

// Has that many exporters each report a flow, in an hour of its own.
fn add_history(count: Size) {
  for i in 0..count {
    post(report(u16(i), 0, [flow_in(hour.format(i), "10.0.0.1", "10.0.0.2", 5)]))
  }

  wait(1s)
}

test "acknowledgments don't fall behind when a sync takes longer than a batch" {
  with_collector(() => {
    set_disk_fault(:slow(300ms))
    keep_reporting(60, pace: 50ms, patience: 1.5s)
  })
}

test "a query doesn't wait for a sync for each exporter or hour" {
  with_collector(() => {
    add_history(20)
    set_disk_fault(:slow(300ms))
    (command, size) = each(("EXPORTERS", 21), ("PREFIX 10.0.0.0/8", 21), ("PREFIX 11.0.0.0/8", 1))
    _ = tasks.all(
      () => keep_reporting(60, pace: 50ms, patience: 60s),
      () => {
        _ = tasks.sleep(500ms)
        expect ask(command, patience: 1s).size == size
      },
    )
  })
}

test "exporters and hours that take several pages are each listed once" {
  set_time_limit(120s)
  with_collector(() => {
    add_history(600)
    expect ask("EXPORTERS")
      == List.filled_by(600, i => "{i} first=0 last=0 gaps=0 missing=0") + ["END"]
    expect ask("PREFIX 10.0.0.0/8")
      == List.filled_by(600, i => "{hour.format(i)} sent=5 received=5") + ["END"]
  })
}

type SyncMilliseconds = Int where 10 <= it <= 2_000
type ReportsPerSync = Int where 1 <= it <= 4
type HistorySize = Int where 1 <= it <= 12

test "whatever the disk's speed, a report or a short query is answered within a few syncs" (
  milliseconds: SyncMilliseconds,
  per_sync: ReportsPerSync,
  history: HistorySize,
) {
  set_time_limit(120s)
  sync = Duration.from_ms(milliseconds)
  patience = sync * 4 + 200ms
  commands = [
    "HOUR 1970-01-01T00",
    "PREFIX 10.0.0.0/8",
    "PREFIX ::/0",
    "EXPORTERS",
    "GAPS 0",
    "TOP 5 total 1970-01-01T00 2106-02-07T06 10.0.0.0/8 /24",
  ]
  with_collector(() => {
    add_history(history)
    set_disk_fault(:slow(sync))
    _ = tasks.all(
      () => keep_reporting(10 * per_sync, pace: sync / per_sync, patience),
      () => {
        _ = tasks.sleep(sync)
        endings = tasks.map(commands, command => ask(command, patience).last() == "END")
        expect endings == commands.map(_ => true)
      },
    )
  })
}
