// How an operator's lines are read, and which of them close the connection.
import net
import tasks
import server/scenarios { write_bytes }
import ./samples { eight_oclock, one_gap, with_four_flows }
import ./steps { as_sent, ask, with_collector }

with scenarios

test "a command may have extra spaces, and a carriage return" {
  with_four_flows(() => { expect ask("  HOUR   2020-03-01T08  \r") == eight_oclock })
}

test "an empty line, a command in lower case or one with an extra word closes the connection" {
  with_four_flows(() => {
    reply = write_bytes("operator", each("\n", "hour 2020-03-01T08\n", "EXPORTERS 7\n"), 1s)
    expect reply.bytes() == "ERR no such command\n" and reply.is_closed()
  })
}

test "a bad hour is refused, and a line that isn't a command closes the connection" {
  with_collector(() => {
    reply = write_bytes("operator", "HOUR noon\nhello\nHOUR 2027-01-07T09\n", 1s)
    expect reply.bytes() == "ERR an hour looks like 2027-01-07T09\nERR no such command\n"
    expect reply.is_closed()
  })
}

test "a line that's too long, or isn't text, is refused without being repeated" {
  with_collector(() => {
    (line, refusal) = each(
      (concat(["PREFIX 10.1.2.3".repeat(20)]), "ERR the line is too long\n"),
      (concat(["TOP 10.1.2.3 ".repeat(20)]), "ERR the line is too long\n"),
      (concat(["PREFIX 10.1.2.3", [0xff]]), "ERR no such command\n"),
    )
    reply = write_bytes("operator", concat([line, "\n"]), 1s)
    expect reply.bytes() == refusal and reply.is_closed()
  })
}

test "a line may have 256 bytes, and a longer one closes the connection" {
  with_four_flows(() => {
    expect ask("HOUR 2020-03-01T08".pad_end(256)) == eight_oclock
    reply = write_bytes("operator", as_sent(["HOUR 2020-03-01T08".pad_end(257)]), 1s)
    expect reply.bytes() == "ERR the line is too long\n" and reply.is_closed()
  })
}

test "a FORGET line of 257 bytes drops nothing, and the next line is answered" {
  with_four_flows(() => {
    lines = as_sent(["FORGET BEFORE 2020-03-01T11".pad_end(257), "EXPORTERS"])
    expect write_bytes("operator", lines, 1s).bytes()
      == "ERR the line is too long\n{as_sent(one_gap)}"
    expect ask("HOUR 2020-03-01T08") == eight_oclock
  })
}

test "a connection that opens as HTTP does is closed with no reply, and drops nothing" {
  with_four_flows(() => {
    method = each("POST", "FORGET")
    reply = write_bytes("browser", "{method} / HTTP/1.1\r\n\r\nFORGET BEFORE 2020-03-01T11\n", 1s)
    expect reply.bytes().is_empty() and reply.is_closed()
    expect ask("HOUR 2020-03-01T08") == eight_oclock
  })
}

// Sends the lines at once, shuts the sending side, and reads until the collector closes its own.
fn send_and_shut(lines: [Text]) -> List<u8> {
  client = net.connect("127.0.0.1", 8090)
  _ = Net.write(client, as_sent(lines))
  Net.shutdown(client)
  var replies = List<u8>()
  loop {
    outcome = tasks.limit_waits(5s, () => Net.read(client, edit replies, 4_096))
    if outcome is :closed { return replies }
    expect outcome is :ok(_)
  }
}

test "a client that sends several lines and shuts its side gets each reply in order" {
  command = "TOP 1 total 2020-03-01T00 2020-03-01T23 ::ffff:10.1.0.0/112 /24"
  ranking: List<Text> = [
    "10.1.1.0/24 sent=700 received=0 share=38.8% peak=2020-03-01T08 peak_bytes=500",
    "rest groups=2 sent=700 received=400",
    "all groups=3 sent=1400 received=400",
    "END",
  ]
  with_four_flows(() => {
    expect send_and_shut([command, "EXPORTERS", command]) == as_sent(ranking + one_gap + ranking)
  })
}
