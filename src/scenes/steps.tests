// The steps that scenes share. A scene runs the real main on a simulated network, disk and clock.
import tasks
import time
import server/scenarios { kill, power_loss, send_sigterm, start, udp_connect_to, write_bytes }
import server/wal
import ../main
import ../router { counted, report }

// ## The collector

pub const arguments = "--listen 127.0.0.1:8091 --query-port 8090 --data data"

pub fn with_collector(scene: fn()) {
  scenarios.run(main.main, settings: arguments.words().list(), scene)
}

pub type Ending = stop | crash | power_cut

pub fn restart_after(ending: Ending) {
  match ending {
    :stop => send_sigterm()
    :crash => kill()
    :power_cut => power_loss()
  }

  start([])
}

pub fn set_clock(text: Str) {
  scenarios.move_clock((time.parse(text) else panic("not a time")) - Clock.now())
}

pub fn files_on_disk() -> Map<Text, List<u8>> {
  scenarios.main_host().edit_disk(disk => disk.files)
}

pub fn journal_records() -> List<List<u8>> {
  var records = List<List<u8>>()
  scenarios.main_host().run_function(() => wal.read("data", "totals", record => {
    records.push(record)
    true
  }))

  records
}

// ## Routers

// Sends a datagram, and returns what comes back within a second.
pub fn send(datagram: [u8], router: Str = "router") -> List<u8> {
  udp_connect_to(router, 8091)
  write_bytes(router, datagram, 1s).bytes()
}

// Sends a datagram, and doesn't wait for a reply.
pub fn post(datagram: [u8], router: Str = "hasty") {
  udp_connect_to(router, 8091)
  _ = write_bytes(router, datagram, 1ms)
}

// Sends a report every `pace`, each from a router of its own, and expects each to be acknowledged
// within `patience`.
pub fn keep_reporting(count: Size, pace: Duration, patience: Duration) {
  replies = tasks.map_index(count, i => {
    _ = tasks.sleep(pace * i)
    udp_connect_to("steady-{i}", 8091)
    write_bytes("steady-{i}", report(0, u64(i + 1)), patience).bytes()
  })

  expect replies == List.filled_by(count, i => counted(0, u64(i + 1)))
}

// ## Operators

// Sends an operator's command on a new connection, and returns the lines that have come within
// `patience`. Commands that differ can be asked at once.
pub fn ask(command: Str, patience: Duration = 1s) -> List<Text> {
  reply =
    scenarios.write_bytes_until(command, "{command}\n", patience, sent => sent.contains("END\n"))
  scenarios.close(command)
  reply.bytes().utf8_lossy().lines().map(line => "{line}")
}

pub fn as_sent(lines: [Text]) -> Text { lines.map(line => "{line}\n").join("") }

pub fn forgot(hours: Int) -> List<Text> { ["forgot hours={hours}", "END"] }
