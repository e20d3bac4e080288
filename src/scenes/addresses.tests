// No address gets out.
import addr
import server/scenarios { checkpoint, set_disk_fault, wait }
import ../router { counted, flow, report }
import ./samples { morning }
import ./steps { Ending, ask, files_on_disk, restart_after, send, with_collector }

with scenarios

test "no address reaches the log, the files or a reply" {
  with_collector(() => {
    since = checkpoint()
    addresses = ["97.98.99.100", "2001:db8:1:2:7771:7772:7773:7774", "2002:6162:6364::1"]
    datagram = report(7, 1, addresses.map(address => flow(address, address, 5)))
    var replies = send(datagram) + send(datagram[..datagram.size - 1]) + send(datagram[16..])
    for address in addresses {
      for command in [
        "HOUR {address}",
        "PREFIX {address}",
        "PREFIX {address}/32",
        "GAPS {address}",
        address,
      ] {
        replies.extend(ask(command).join("\n"))
      }
    }

    replies.extend(ask("HOUR 2027-01-07T09").join("\n"))
    expect replies.contains("97.98.99.0/24")
    restart_after(each(Ending.all))

    // As text, and as bytes in either order.
    for trace in ["97.98.99.100", "7774", "6364", "abcd", "dcba", "wswt", "twsw"] {
      expect not replies.contains(trace) and not since.was_logged(trace)
      expect scenarios.count_writes_containing(trace) == 0
    }

    expect not since.was_logged("127.0.0.1")
  })
}

// ## Host bits

// An address of each kind, with `fill` in all of its bytes that are past the default prefix.
fn addresses_filled_with(fill: [u8; 16]) -> List<Text> {
  ranges = [("192.0.2.0", 15), ("2001:db8:1::", 6), ("2002:c000:200::", 5), ("2001:0:c000::", 6)]
  ranges.map(((range, kept)) => {
    bytes = concat([router.address(range)[..kept], fill[kept..]])
    if kept == 15 {
      "{addr.Addr.v4(bytes.load_be32(12))}"
    } else {
      "{addr.Addr.v6(bytes.load_be64(0), bytes.load_be64(8))}"
    }
  })
}

data Traces {
  replies: List<List<u8>> = [],
  log: List<Text> = [],
  output: Text = "",
  disks: List<Map<Text, List<u8>>> = [],
}

// All that a collector leaves behind when these addresses come to it in every way that one can.
fn traces_of(sources: [Text], destinations: [Text], ending: Ending) -> Traces {
  var traces = Traces {}
  with_collector(() => {
    since = checkpoint()
    flows = List.filled_by(sources.size, i => flow(sources[i], destinations[i], 5))
    whole = report(7, 1, flows)

    // One that's counted, its repeat, one that opens a gap, and three that are malformed.
    for datagram in [whole, whole, report(7, 3, flows), whole + [0], copy whole[..40], flows[0]] {
      traces.replies.push(send(datagram))
    }

    set_disk_fault(:full)
    traces.replies.push(send(report(7, 4, flows)))
    set_disk_fault(:ok)
    wait(5s)
    traces.disks.push(files_on_disk())
    restart_after(ending)

    var commands: List<Text> = [
      "HOUR 2027-01-07T09",
      "PREFIX 0.0.0.0/0",
      "PREFIX ::/0",
      "EXPORTERS",
      "GAPS 7",
      "TOP 9 total {morning} 0.0.0.0/0 /24",
      "TOP 9 total {morning} ::/0 /48",
    ]
    for address in sources {
      whole_length = if address.contains(":") { 128 } else { 32 }
      commands.append([
        "PREFIX {address}/{whole_length}",
        "TOP 1 sent {morning} {address}/{whole_length} /{whole_length}",
        "TOP 1 sent {morning} ::/0 /0 EXCEPT {address}/{whole_length}",
        "HOUR {address}",
        "GAPS {address}",
        "FORGET BEFORE {address}",
        address,
      ])
    }

    for command in commands { traces.replies.push(ask(command).join("\n").into_bytes()) }

    traces.disks.push(files_on_disk())
    traces.log = since.log_lines()
    traces.output = since.output()
  })

  traces
}

// This needn't know how a leak would be spelled. In one run every host bit is 0 and each host talks
// to itself, and in the other neither is so.
fn expect_no_trace_of(source_fill: [u8; 16], destination_fill: [u8; 16], ending: Ending) {
  blank = addresses_filled_with([0; 16])
  expected = traces_of(blank, blank, ending)
  expect expected.replies[0] == counted(7, 1) and expected.log.size >= 5
  expect expected.disks.all(files => files.any((_, contents) => contents.size > 0))

  traces =
    traces_of(addresses_filled_with(source_fill), addresses_filled_with(destination_fill), ending)
  expect traces.replies == expected.replies
  expect traces.log == expected.log and traces.output == expected.output
  expect traces.disks == expected.disks
}

test "the log, the files and the replies are the same with every host bit flipped" {
  (source, destination) = each((u8(0xff), u8(0x55)), (0x55, 0xff))
  expect_no_trace_of([source; 16], [destination; 16], each(Ending.all))
}

test "the log, the files and the replies are the same whatever the host bits are" (
  source_fill: [u8; 16],
  destination_fill: [u8; 16],
  ending: Ending,
) {
  expect_no_trace_of(source_fill, destination_fill, ending)
}
