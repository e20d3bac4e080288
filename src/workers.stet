// The tasks that make rankings, and the memory that they share.
//
// A connection's own task can't do this work. The runtime makes its long computations hold up other
// connections' long replies, and ends it if it holds much while memory is nearly full. The same
// goes for any pool's tasks, so these are plain ones.
import runtime
import tasks
import server/mailbox
import server/slots
import ./ranking { Ranking }
import ./top { Canceled, Question }

const worker_count = 32

// Reports are refused at 70% of the memory limit, and connections are ended at 87%.
const share_of_memory = 16  // That is, a sixteenth.

// A ranking that needs no more than this doesn't wait for memory.
const small_ranking_bytes = 32 << 10

pub data Job { question: Question, hours: Size }
pub shared port Jobs = mailbox.Mailbox<Job, Frozen<Ranking>>

// Runs until it's canceled.
pub fn run() {
  tasks.each_index(worker_count, _ => {
    while mailbox.receive(Jobs) is some((ticket, job)) {
      found = job.question.rank(job.hours) catch Canceled(_) { return }
      Jobs.reply(ticket, Frozen.of(found))
    }
  })
}

// The call fails only if this task or the workers have been canceled.
fn Job.wait_for_worker(self) -> Frozen<Ranking> {
  mailbox.call(Jobs, self, is_read_only: true) catch _ { fail Canceled {} }
}

// The ranking's memory is counted until `send` returns.
pub fn with_ranking<E>(question: Question, send: fn(Ranking) fails E) fails E | Canceled {
  job = Job { question, hours: question.count_hours() }
  bytes = question.memory_needed(job.hours)
  if bytes <= small_ranking_bytes { return send(job.wait_for_worker()) }

  budget = (runtime.read(:memory_limit) else Size.largest()) / share_of_memory
  slots.run_when_free_by_size("rankings", bytes, budget, forever, () => send(job.wait_for_worker()))
    else fail Canceled {}
}
