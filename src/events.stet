// What intake writes to the log. Nothing here is given a datagram or its sender, so no address can
// reach the log this way.
import logging
import rate_limit { Bucket, BucketLimit }
import ./report_set { ExporterRun }
import ./store { NotCounted }
import ./wire { Exporter, Malformed }

const pace = BucketLimit { n: 1, per: 1s, burst: 100 }

// Keeps a flood of datagrams from becoming a flood of lines.
type Throttle { bucket: Bucket, skipped: Int = 0 }

fn Throttle.new() -> Throttle { Throttle { bucket: Bucket.full(pace, Clock.monotonic()) } }

fn Throttle.warn(edit self, message: LogLine, take fields: List<(LogLine, LogLine)>) {
  if @bucket.try_take(pace, Clock.monotonic()) is not :allowed {
    @skipped += 1
    return
  }

  if @skipped > 0 { fields.push(("skipped_lines", "{@skipped}")) }
  @skipped = 0
  logging.warn(message, fields)
}

// Each kind has its own throttle, so that junk can't hide a gap or a full disk.
pub type Events { rejections: Throttle, gaps: Throttle, late_flows: Throttle, refusals: Throttle }

pub fn Events.new() -> Events {
  Events {
    rejections: Throttle.new(),
    gaps: Throttle.new(),
    late_flows: Throttle.new(),
    refusals: Throttle.new(),
  }
}

pub fn Events.rejected(edit self, problem: Malformed) {
  @rejections.warn("datagram rejected", match problem {
    :not_a_report => [("reason", "not_a_report")]
    :wrong_size(exporter) => [("reason", "wrong_size"), ("exporter", "{exporter}")]
  })
}

pub fn Events.gap_opened(edit self, gap: ExporterRun) {
  @gaps.warn("gap", [
    ("exporter", "{gap.exporter}"),
    ("first", "{gap.run.first}"),
    ("last", "{gap.run.last}"),
  ])
}

pub fn Events.left_out(edit self, exporter: Exporter, flows: Size) {
  @late_flows.warn("flows in dropped hours left out", [
    ("exporter", "{exporter}"),
    ("flows", "{flows}"),
  ])
}

pub fn Events.not_counted(edit self, reports: Size, cause: NotCounted) {
  reason: LogLine = match cause {
    :out_of_memory => "out of memory"
    :disk(error) => "disk: {error}"
  }

  @refusals.warn("reports not counted", [("reports", "{reports}"), ("reason", reason)])
}
