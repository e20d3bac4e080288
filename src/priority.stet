// Which rankings go first.
//
// A client that has gone looks just like one that has only shut its sending side, and is waiting
// for its reply. So their rankings are still made, but give way to those of open connections.
import net
import tasks

// While they give way, they still run for this much of each period. So each ends, even if there's
// always another ranking.
const period_ms = 100
const share_ms = 10

// Once a client has stopped sending, nothing wakes a task when it's reset.
const reset_check_interval = 100ms

const urgent_work_ended = tasks.Notify.new()

// How many pieces of work are under way for open connections.
pub type UrgentWork { count: Size = 0 }
pub shared port Urgent = UrgentWork { begin, end, is_idle }
default Urgent = UrgentWork {}

fn UrgentWork.begin(edit self) { @count += 1 }

fn UrgentWork.end(edit self) {
  @count -= 1
  if @count == 0 { urgent_work_ended.wake_all() }
}

fn UrgentWork.is_idle(self) -> Bool { @count == 0 }

// Runs `work`, and cancels it if the client stops sending or is reset. Others give way meanwhile.
pub fn while_open<R>(client: net.ConnId, work: fn() -> R) -> R {
  Urgent.begin()
  outcome = tasks.cancel_when(work, () => { _ = Net.wait_for_close(client) })
  Urgent.end()
  outcome
}

// Runs `work`, and cancels it if the client is reset. It should call `give_way` between its steps.
pub fn until_reset<R>(client: net.ConnId, work: fn() -> R) -> R {
  tasks.cancel_when(work, () => {
    while Net.peek(client) is not :broken and tasks.sleep(reset_check_interval) is :woke {}
  })
}

pub fn give_way() {
  if Urgent.is_idle() { return }
  elapsed_ms = (Clock.monotonic() - MonotonicTime.distant_past()).ms() % period_ms
  if elapsed_ms < share_ms { return }
  _ = urgent_work_ended.wait_until(Duration.from_ms(period_ms - elapsed_ms), () => Urgent.is_idle())
}
