// The state that all connections share: each question with its answer so far, and each worker. This
// file has that state and what always holds of it. The changes to it are in the parts.
import shared_state { SharedState, Table, Tx, Visitor }
import tasks
import ./answer { Answer, Point, Verdict }
import ./backlog { Backlog }
import ./blob { Blob }
import ./bookmark { AnswerKey, Bookmark }
import ./losses { Losses }
import ./session { Refusal }
import ./transcript { Ending, Failure, Notice, Place, Transcript }
import ./wire { Order, Output, Question, Report, Skill, WorkerMessage }

part relay/job        // one job's own rules
part relay/questions  // asking, taking notices and leaving
part relay/kept       // rejoining and forgetting kept answers
part relay/places     // an owner's quota of questions
part relay/spare      // which finished answers may go to free memory
part relay/workers    // workers coming and going
part relay/reports    // what their messages do
part relay/pairing    // which worker gets which job
part relay/terms      // the terms that the claims use

// A pause lasts until the first tick after its time is up, which has to be within 2 s of the loss.
const tick_interval = 500ms

const notice_added = tasks.Notify.new()
const seat_lost = tasks.Notify.new()
const order_added = tasks.Notify.new()

// Every page stays in memory for as long as its job does, since a worker may have to repeat it.
pub data Quotas {
  answer_bytes: Int = 2 << 30,
  answer_pages: Int = 1_000_000,
  jobs_per_caller: Size = 1000,
  backlog_bytes: Int = Int.max_value(),  // for all the questions that no worker has begun
  spare_bytes: Int = Int.max_value(),    // for spare answers, until their room is needed
  keep_time: Duration = forever,         // for a kept answer that has no connection
}

// Both count up, so a lower one is older.
pub type JobId = distinct Int
pub type WorkerId = distinct Int

pub fn notify_caller(id: JobId) -> tasks.Notify { notice_added.derive(Int(id)) }
pub fn notify_seats(id: JobId) -> tasks.Notify { seat_lost.derive(Int(id)) }
pub fn notify_worker(id: WorkerId) -> tasks.Notify { order_added.derive(Int(id)) }

pub shared port Shared = SharedState<Relay>

pub type Relay {
  quotas: Quotas = Quotas {},
  jobs: Table<JobId, Job> = Table(),
  workers: Table<WorkerId, Worker> = Table(),
  backlog: Backlog = Backlog(),
  last_id: Int = 0,

  // For proofs: whose each job is, in a form that they can count.
  owners: ProofOnly<SpecMap<JobId, Text>> = proof_only(SpecMap<JobId, Text>()),
}
  // A job and its worker agree that they're paired, so neither has a second.
  claim every id: JobId {
    if @jobs.get(id) is some(job) and job.worker is some(worker_id) { @job_of(worker_id) == id }
  }
  claim every id: WorkerId {
    if @job_of(id) is some(job_id) { @jobs.get(job_id) is some(job) and job.worker == id }
  }

  // A job's worker was last told to answer that job's question, under its present run number.
  claim every id: JobId {
    if @jobs.get(id) is some(job) and job.worker is some(worker_id) {
      @workers.get(worker_id) is some(worker) and is_briefed(worker, job)
    }
  }

  // A job keeps its question, and a run's number never comes to mean another run.
  claim every method {
    keeps_questions(old self, self) and keeps_run_numbers(old self, self)
  }

  // No id is given out twice, so a newcomer never takes over someone else's row.
  claim every id: JobId {
    if @jobs.has(id) { Int(id) <= @last_id }
  }
  claim every id: WorkerId {
    if @workers.has(id) { Int(id) <= @last_id }
  }

  // The backlog is exactly the questions that no worker has begun, and stays within its quota.
  claim every id: JobId { @backlog.sizes.get(id) == @unbegun_size(id) }
  claim every method {
    @quotas == old @quotas and if (old self).backlog_fits() and succeeds { @backlog_fits() }
  }

  // An owner never has more questions than its quota.
  claim every id: JobId { @owners.get(id) == @jobs.get(id)?.caller }
  claim every caller: Text { @owned_count(caller) <= @quotas.jobs_per_caller }

  // Nothing else adds or forgets a job, or changes whose it is and who has it.
  claim every method except [
    ask,
    make_place,
    rejoin,
    note_ending_sent,
    leave,
    forget,
    forget_expired,
    forget_spare,
    remove_job,
  ] { same_custody_but(old self, self, none) }

  // Only a loss begins a pause, and only a tick ends it.
  claim every method except [remove_worker, tick, end_pause] {
    same_pauses_but(old self, self, none)
  }

  // No change leaves a job waiting while a compatible worker is free. A paused one isn't waiting.
  claim every pub method {
    if (old self).is_dispatched() and succeeds { @is_dispatched() }
  }

  // An answer begins empty, and only a worker's message changes its pages.
  claim every pub method except [hear, take_notice, rejoin] {
    every id: JobId {
      if @transcript_of(id) is some(after) {
        if (old self).transcript_of(id) is some(before) {
          is_left_alone(before, after)
        } else {
          after.pages().is_empty() and after.callers_copy.is_empty() and after.ending is none
        }
      }
    }
  }

pub proof fn new_relay_is_dispatched() { claim Relay {}.is_dispatched() }

fn Relay.visit_tables(edit self, edit visitor: Visitor) {
  @jobs.visit_with_rows(edit visitor, Job.visit_tables)
  @workers.visit(edit visitor)
}

pub fn new(quotas: Quotas) -> SharedState<Relay> {
  shared_state.new(Relay { quotas }, Relay.visit_tables)
}

// Pauses, patience and the time that an answer is kept all run out with no message to say so.
pub fn tick_regularly() {
  while tasks.sleep(tick_interval) is :woke {
    tasks.isolated(() => shared_state.change(Shared, (state, tx) => {
      now = Clock.monotonic()
      state.forget_expired(edit tx, now)
      state.tick(edit tx, now)
    })) catch why {
      Log.line("couldn't dispatch: {why}")
    }
  }
}
