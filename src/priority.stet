// Which rankings go first.
//
// A client that has gone looks just like one that has only shut its sending side, and is waiting
// for its reply. So their rankings are still made, but give way to those of open connections.
import net
import tasks

// A ranking is `open` while its connection is open both ways.
pub type Lane = open | giving_way

// While rankings give way, they still run for this much of each period. So each ends, even if
// there's always another ranking.
const period_ms = 100
const share_ms = 10

// Once a client has stopped sending, nothing wakes a task when it's reset.
const reset_check_interval = 100ms

const open_jobs_ended = tasks.Notify.new()

// How many jobs are under way in the open lane.
pub type JobCount { count: Size = 0 }
pub shared port OpenWork = JobCount { begin, end, is_idle }
default OpenWork = JobCount {}

fn JobCount.begin(edit self) { @count += 1 }

fn JobCount.end(edit self) {
  @count -= 1
  if @count == 0 { open_jobs_ended.wake_all() }
}

fn JobCount.is_idle(self) -> Bool { @count == 0 }

// Runs `work`, and cancels it if the client stops sending or is reset. Others give way meanwhile.
fn while_open<R>(client: net.ConnId, work: fn() -> R) -> R {
  OpenWork.begin()
  outcome = tasks.cancel_when(work, () => { _ = Net.wait_for_close(client) })
  OpenWork.end()
  outcome
}

// Runs `work`, and cancels it if the client is reset.
fn until_reset<R>(client: net.ConnId, work: fn() -> R) -> R {
  tasks.cancel_when(work, () => {
    while Net.peek(client) is not :broken and tasks.sleep(reset_check_interval) is :woke {}
  })
}

fn give_way() {
  if OpenWork.is_idle() { return }
  elapsed_ms = (Clock.monotonic() - MonotonicTime.distant_past()).ms() % period_ms
  if elapsed_ms < share_ms { return }
  _ = open_jobs_ended.wait_until(Duration.from_ms(period_ms - elapsed_ms), () => OpenWork.is_idle())
}

// Runs `work` for as long as its client belongs in this lane. It should call `wait_for_turn`
// between its steps.
pub fn Lane.run<R>(self, client: net.ConnId, work: fn() -> R) -> R {
  match self {
    :open => while_open(client, work)
    :giving_way => until_reset(client, work)
  }
}

// Returns false if the work has been canceled.
pub fn Lane.wait_for_turn(self) -> Bool {
  if self is :giving_way { give_way() }
  tasks.yield_now()
}
