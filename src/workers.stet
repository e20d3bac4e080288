// The tasks that make rankings, and the memory that they share.
//
// A connection's own task can't do this work. The runtime makes its long computations hold up other
// connections' long replies, and ends it if it holds much while memory is nearly full. The same
// goes for any pool's tasks, so these are plain ones.
//
// Rankings that give way have workers and memory of their own, so they never hold what an open
// connection's ranking is waiting for.
import net
import runtime
import tasks
import server/mailbox { Mailbox }
import server/slots
import ./priority
import ./ranking { Ranking }
import ./top { Canceled, Question }

const worker_count = 32

// Reports are refused at 70% of the memory limit, and connections are ended at 87%.
const share_of_memory = 16  // That is, a sixteenth.
const share_when_giving_way = 32

// A ranking that needs no more than this doesn't wait for memory.
const small_ranking_bytes = 32 << 10

// The hours are counted first, since they say how much memory the ranking needs.
pub type Step = count_hours | rank(hours: Size)
pub data Job { client: net.ConnId, question: Question, step: Step }

// It's cut short by the client's leaving, or by a shutdown.
pub type Outcome = hours(Size) | ranking(Frozen<Ranking>) | cut_short

pub shared port OpenJobs = Mailbox<Job, Outcome>
pub shared port JobsGivingWay = Mailbox<Job, Outcome>

fn Job.work(self) -> Outcome {
  {
    match @step {
      :count_hours => Outcome.hours(@question.count_hours())
      :rank(hours) => :ranking(Frozen.of(@question.rank(hours)))
    }
  } catch Canceled(_) {
    :cut_short
  }
}

fn run_workers(jobs: port Mailbox<Job, Outcome>, work: concurrent fn(Job) -> Outcome) {
  tasks.each_index(worker_count, _ => {
    while mailbox.receive(jobs) is some((ticket, job)) { jobs.reply(ticket, work(job)) }
  })
}

// Runs until it's canceled.
pub fn run() {
  _ = tasks.all(
    () => run_workers(OpenJobs, job => priority.while_open(job.client, () => job.work())),
    () => run_workers(JobsGivingWay, job => priority.until_reset(job.client, () => job.work())),
  )
}

// A call fails only if this task or the workers have been canceled.
fn Job.wait_for_worker(self) -> Outcome {
  if @question.gives_way {
    mailbox.call(JobsGivingWay, self, is_read_only: true) catch _ { :cut_short }
  } else {
    mailbox.call(OpenJobs, self, is_read_only: true) catch _ { :cut_short }
  }
}

// Returns false if the ranking was cut short.
fn Job.rank_and_send<E>(self, send: fn(Ranking) fails E) -> Bool fails E {
  :ranking(found) = @wait_for_worker() else return false
  send(found)
  true
}

// Returns false if it was cut short before anything was sent.
fn try_ranking<E>(client: net.ConnId, question: Question, send: fn(Ranking) fails E) -> Bool
    fails E {
  :hours(hours) = Job { client, question, step: :count_hours }.wait_for_worker() else return false
  job = Job { client, question, step: :rank(hours) }
  bytes = question.memory_needed(hours)
  if bytes <= small_ranking_bytes { return job.rank_and_send(send) }

  (key, share) = if question.gives_way {
    ("rankings giving way", share_when_giving_way)
  } else {
    ("rankings", share_of_memory)
  }

  budget = (runtime.read(:memory_limit) else Size.largest()) / share
  slots.run_when_free_by_size(key, bytes, budget, forever, () => job.rank_and_send(send)) else false
}

// The ranking's memory is counted until `send` returns. If the client stops sending, its ranking
// starts again among those that give way.
pub fn with_ranking<E>(client: net.ConnId, question: Question, send: fn(Ranking) fails E)
    fails E | Canceled {
  if try_ranking(client, question, send) { return }
  if not try_ranking(client, Question { ..question, gives_way: true }, send) { fail Canceled {} }
}
