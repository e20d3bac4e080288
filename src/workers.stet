// The tasks that make rankings, and the memory that they share.
//
// A connection's own task can't do this work. The runtime makes its long computations hold up other
// connections' long replies, and ends it if it holds much while memory is nearly full. The same
// goes for any pool's tasks, so these are plain ones.
//
// Each lane has workers and memory of its own, so a ranking that gives way never holds what an open
// one is waiting for.
import net
import runtime
import tasks
import server/mailbox { Mailbox }
import server/slots
import ./priority { Lane }
import ./ranking { Ranking }
import ./top { Canceled, Question, Reader }

const worker_count = 32

// The name of each lane's memory, and its share of the limit, where 16 means a sixteenth. Reports
// are refused at 70% of the limit, and connections are ended at 87%.
table memory_of(lane: Lane) -> (Str, Size) {
  :open       => ("rankings", 16)
  :giving_way => ("rankings giving way", 32)
}

// A ranking that needs no more than this doesn't wait for memory.
const small_ranking_bytes = 32 << 10

// The hours are counted first, since they say how much memory the ranking needs.
pub type Step = count_hours | rank(hours: Size)
pub data Job { client: net.ConnId, reader: Reader, step: Step }

// A job that's cut short, by the client's leaving or by a shutdown, has no outcome.
pub type Outcome = hours(Size) | ranking(Frozen<Ranking>)

pub shared port OpenJobs = Mailbox<Job, Outcome?>
pub shared port JobsGivingWay = Mailbox<Job, Outcome?>

fn Job.work(self) -> Outcome fails Canceled {
  claim if succeeds { (result is :hours(_)) == (@step is :count_hours) }

  match @step {
    :count_hours => :hours(@reader.count_hours())
    :rank(hours) => :ranking(Frozen.of(@reader.rank(hours)))
  }
}

fn Job.work_in_lane(self) -> Outcome? {
  @reader.lane.run(@client, () => some(@work()) catch Canceled(_) { none })
}

fn run_workers(jobs: port Mailbox<Job, Outcome?>) {
  tasks.each_index(worker_count, _ => {
    while mailbox.receive(jobs) is some((ticket, job)) { jobs.reply(ticket, job.work_in_lane()) }
  })
}

// Runs until it's canceled.
pub fn run() {
  _ = tasks.all(() => run_workers(OpenJobs), () => run_workers(JobsGivingWay))
}

// A call fails only if this task or the workers have been canceled.
fn Job.wait_for_worker(self) -> Outcome? {
  match @reader.lane {
    :open => mailbox.call(OpenJobs, self, is_read_only: true) catch _ { none }
    :giving_way => mailbox.call(JobsGivingWay, self, is_read_only: true) catch _ { none }
  }
}

// Returns false if the ranking was cut short.
fn Job.rank_and_send<E>(self, send: fn(Ranking) fails E) -> Bool fails E {
  outcome = @wait_for_worker() else return false
  :ranking(found) = outcome else panic("the outcome of ranking is a ranking")
  send(found)
  true
}

// Returns false if it was cut short before anything was sent.
fn try_ranking<E>(client: net.ConnId, reader: Reader, send: fn(Ranking) fails E) -> Bool fails E {
  outcome = Job { client, reader, step: :count_hours }.wait_for_worker() else return false
  :hours(hours) = outcome else panic("the outcome of counting hours is their number")
  job = Job { client, reader, step: :rank(hours) }
  bytes = reader.question.memory_needed(hours)
  if bytes <= small_ranking_bytes { return job.rank_and_send(send) }

  (key, share) = memory_of(reader.lane)
  budget = (runtime.read(:memory_limit) else Size.largest()) / share
  slots.run_when_free_by_size(key, bytes, budget, forever, () => job.rank_and_send(send)) else false
}

// The ranking's memory is counted until `send` returns. If the client stops sending, its ranking
// starts again among those that give way.
pub fn with_ranking<E>(client: net.ConnId, question: Question, send: fn(Ranking) fails E)
    fails E | Canceled {
  if try_ranking(client, Reader { question, lane: :open }, send) { return }
  if not try_ranking(client, Reader { question, lane: :giving_way }, send) { fail Canceled {} }
}
