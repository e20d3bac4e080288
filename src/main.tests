// The collector's options, and the folders that it opens or refuses. The other tests that run the
// real main are in scenes/, with a file for each subject.
import server/scenarios { send_sigterm }
import ./router { counted, flow, repeated, report }
import ./scenes/samples { expect_hours_from_eleven, one_gap, three_flows }
import ./scenes/steps { Ending, arguments, ask, restart_after, send, with_collector }

with scenarios

test "a data folder keeps the prefix lengths that it began with" {
  with_collector(() => {
    expect send(report(7, 1)) == counted(7, 1)
    send_sigterm()
    option = each("--v4-prefix 16", "--v6-prefix 64")
    result = scenarios.run_command("{arguments} {option}")
    expect result.exit_code == 2 and result.stderr.contains("--v4-prefix 24 --v6-prefix 48")
  })
}

test "addresses are cut to the lengths that the operator chose, before and after a restart" {
  (options, v4_prefix, v6_prefix) = each(
    ("--v4-prefix 9 --v6-prefix 20", "10.128.0.0/9", "2400:f000::/20"),
    ("--v4-prefix 30 --v6-prefix 68", "10.255.255.252/30", "2400:ffff:ffff:ffff:f000::/68"),
  )
  scenarios.run(main, settings: "{arguments} {options}".words().list(), () => {
    flows = [flow("10.255.255.255", "2400:ffff:ffff:ffff:ffff::1", 5)]
    _ = send(report(7, 1, flows))
    restart_after(each(Ending.all))
    _ = send(report(7, 2, flows))
    expect ask("HOUR 2027-01-07T09")
      == ["{v4_prefix} sent=10 received=0", "{v6_prefix} sent=0 received=10", "END"]
    expect ask("PREFIX {v6_prefix}") == ["2027-01-07T09 sent=0 received=10", "END"]
  })
}

test "a journal with a record that can't be read is refused as damaged" {
  scenarios.run(main, autostart: false, () => {
    scenarios.main_host().run_function(() => {
      var journal = wal.open_blocking("data", "totals", _ => true)
      journal.append("not a record")
      wal.ended(journal)
    })

    expect scenarios.run_command(arguments).exit_code == 4
  })
}

test "a length that would keep a whole address is refused" {
  scenarios.run(main, autostart: false, () => {
    option = each("--v4-prefix 32", "--v6-prefix 128")
    expect scenarios.run_command("{arguments} {option}").exit_code == 2
  })
}

// The build of 2027-01-07 left these journals. It had the four flows, and then got
// FORGET BEFORE 2020-03-01T11.
const stopped_0: [u8] = embed "scenes/folders/stopped.0"
const stopped_1: [u8] = embed "scenes/folders/stopped.1"
const killed_0: [u8] = embed "scenes/folders/killed.0"
const killed_1: [u8] = embed "scenes/folders/killed.1"

test "an earlier build's folder opens with its totals, its sequence numbers and its drop" {
  (first, second) = if each(true, false) { (stopped_0, stopped_1) } else { (killed_0, killed_1) }
  files: List<(Str, [u8])> = [("data/totals.0", first), ("data/totals.1", second)]
  scenarios.run(main, settings: arguments.words().list(), files: files, () => {
    expect ask("EXPORTERS") == one_gap
    expect_hours_from_eleven()
    expect send(three_flows()) == repeated(7, 1)
    late = report(7, 2, [
      flow("10.1.2.6", "10.1.17.1", 25, at: "2020-03-01T10:59:59Z"),
      flow("10.1.2.6", "10.1.17.1", 5, at: "2020-03-01T11:00:00Z"),
    ])
    expect send(late) == counted(7, 2)
    expect ask("PREFIX 10.1.2.0/24") == ["2020-03-01T11 sent=5 received=0", "END"]
  })
}
