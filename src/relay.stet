// The state that all connections share: which worker is on which caller's answer.
import runtime
import shared_state { SharedState, Table, Tx, Visitor }
import tasks
import ./answer { Answer, Point, Verdict }
import ./backlog { Backlog }
import ./bookmark { AnswerKey, Bookmark }
import ./losses { Losses }
import ./session { Refusal }
import ./transcript { Blob, Ending, Failure, Notice, Place, Transcript }
import ./wire { Order, Output, Question, Report, Skill, WorkerMessage }

part relay/job
part relay/pairing
part relay/workers
part relay/reports
part relay/places
part relay/spare
part relay/terms

// A pause lasts until the first tick after its time is up, which has to be within 2 s of the loss.
const tick_interval = 500ms

const notice_added = tasks.Notify.new()
const seat_lost = tasks.Notify.new()
const order_added = tasks.Notify.new()

// Every page stays in memory for as long as its job does, since a worker may have to repeat it.
pub data Quotas {
  answer_bytes: Int = 2 << 30,
  answer_pages: Int = 1_000_000,
  jobs_per_caller: Size = 1000,
  backlog_bytes: Int = Int.max_value(),  // for all the questions that no worker has begun
  spare_bytes: Int = Int.max_value(),    // for spare answers, until their room is needed
  keep_time: Duration = forever,         // for a kept answer that has no connection
}

// Both count up, so a lower one is older.
pub type JobId = distinct Int
pub type WorkerId = distinct Int

pub fn notify_caller(id: JobId) -> tasks.Notify { notice_added.derive(Int(id)) }
pub fn notify_seats(id: JobId) -> tasks.Notify { seat_lost.derive(Int(id)) }
pub fn notify_worker(id: WorkerId) -> tasks.Notify { order_added.derive(Int(id)) }

// One connection's hold on a job. It's lost when another connection rejoins.
pub data Seat { job: JobId, rejoins: Int = 0 }

pub shared port Shared = SharedState<Relay>

pub type Relay {
  quotas: Quotas = Quotas {},
  jobs: Table<JobId, Job> = Table(),
  workers: Table<WorkerId, Worker> = Table(),
  backlog: Backlog = Backlog(),
  last_id: Int = 0,

  // For proofs: whose each job is, in a form that they can count.
  owners: ProofOnly<SpecMap<JobId, Text>> = proof_only(SpecMap<JobId, Text>()),
}
  // A job and its worker agree that they're paired, so neither has a second.
  claim every id: JobId {
    if @jobs.get(id) is some(job) and job.worker is some(worker_id) { @job_of(worker_id) == id }
  }
  claim every id: WorkerId {
    if @job_of(id) is some(job_id) { @jobs.get(job_id) is some(job) and job.worker == id }
  }

  // A job's worker was last told to answer that job's question, under its present run number.
  claim every id: JobId {
    if @jobs.get(id) is some(job) and job.worker is some(worker_id) {
      @workers.get(worker_id) is some(worker) and is_briefed(worker, job)
    }
  }

  // A job keeps its question, and a run's number never comes to mean another run.
  claim every method {
    keeps_questions(old self, self) and keeps_run_numbers(old self, self)
  }

  // No id is given out twice, so a newcomer never takes over someone else's row.
  claim every id: JobId {
    if @jobs.has(id) { Int(id) <= @last_id }
  }
  claim every id: WorkerId {
    if @workers.has(id) { Int(id) <= @last_id }
  }

  // The backlog is exactly the questions that no worker has begun, and stays within its quota.
  claim every id: JobId { @backlog.sizes.get(id) == @unbegun_size(id) }
  claim every method {
    @quotas == old @quotas and if (old self).backlog_fits() and succeeds { @backlog_fits() }
  }

  // An owner never has more questions than its quota.
  claim every id: JobId { @owners.get(id) == @jobs.get(id)?.caller }
  claim every caller: Text { @owned_count(caller) <= @quotas.jobs_per_caller }

  // Nothing else adds or forgets a job, or changes whose it is and who has it.
  claim every method except [
    ask,
    make_place,
    rejoin,
    note_ending_sent,
    leave,
    forget,
    forget_expired,
    forget_spare,
    remove_job,
  ] { same_custody_but(old self, self, none) }

  // Only a loss begins a pause, and only a tick ends it.
  claim every method except [remove_worker, tick, end_pause] {
    same_pauses_but(old self, self, none)
  }

  // No change leaves a job waiting while a compatible worker is free. A paused one isn't waiting.
  claim every pub method {
    if (old self).is_dispatched() and succeeds { @is_dispatched() }
  }

  // An answer begins empty, and only a worker's message changes its pages.
  claim every pub method except [hear, take_notice, rejoin] {
    every id: JobId {
      if @transcript_of(id) is some(after) {
        if (old self).transcript_of(id) is some(before) {
          is_left_alone(before, after)
        } else {
          after.pages.is_empty() and after.callers_copy.is_empty() and after.ending is none
        }
      }
    }
  }

pub proof fn new_relay_is_dispatched() { claim Relay {}.is_dispatched() }

fn Relay.visit_tables(edit self, edit visitor: Visitor) {
  @jobs.visit_with_rows(edit visitor, Job.visit_tables)
  @workers.visit(edit visitor)
}

pub fn new(keep_time: Duration) -> SharedState<Relay> {
  var quotas = Quotas { keep_time }
  if runtime.read(:memory_limit) is some(limit) {
    quotas.backlog_bytes = limit / 4
    quotas.spare_bytes = limit / 4
  }

  shared_state.new(Relay { quotas }, Relay.visit_tables)
}

// Pauses, patience and the time that an answer is kept all run out with no message to say so.
pub fn tick_regularly() {
  while tasks.sleep(tick_interval) is :woke {
    tasks.isolated(() => shared_state.change(Shared, (state, tx) => {
      now = Clock.monotonic()
      state.forget_expired(edit tx, now)
      state.tick(edit tx, now)
    })) catch why {
      Log.line("couldn't dispatch: {why}")
    }
  }
}

// With a key, the answer is kept.
pub fn Relay.ask(
  edit self,
  edit tx: Tx,
  caller: Str,
  question: Question,
  key: AnswerKey? = none,
) -> JobId {
  spec is_full = (old self).job_count(caller) >= old @quotas.jobs_per_caller

  // A question is only refused if its owner has no place and none can be made, or if it would have
  // to wait and doesn't fit.
  claim if is_full and (old self).has_no_spare_of(caller) {
    fails :too_many_questions
  } else {
    succeeds
      or (fails :relay_full
        and old @backlog.byte_count + question.input.value.size > @quotas.backlog_bytes
        and (if (old self).backlog_fits() { @has_no_worker_of(question.kind) }))
  }

  claim if succeeds {
    not (old @jobs).has(result) and @jobs.get(result)?.question == question
  }

  claim if succeeds { @custody_of(result) == Custody { caller, key } }

  // If its owner is full, it takes the place of just one answer. Otherwise it costs none.
  claim if succeeds {
    if is_full {
      any gone: JobId {
        (old self).is_first_spare_of(caller, gone) and takes_place_of(old self, self, result, gone)
      }
    } else {
      same_custody_but(old self, self, result)
    }
  }

  // Nobody else loses an answer, and nor does its owner lose one that it's reading or has yet to.
  claim every id: JobId {
    if (old @jobs).get(id) is some(job) and not @jobs.has(id) {
      job.caller == caller and job.is_ending_sent and job.unattended_since is not none
    }
  }

  if @job_count(caller) >= @quotas.jobs_per_caller { @make_place(edit tx, caller) }
  spec placed = self
  @last_id += 1
  id = JobId(@last_id)
  @jobs.put(id, Job { caller, question, key, waiting_since: Clock.monotonic() })
  @owners = proof_only(@owners.with_entry(id, caller))
  @backlog.add(id, question.input.value.size)
  @dispatch(edit tx)

  prove same_custody_but(placed, self, id)
  prove if (old self).backlog_fits() and not @backlog_fits() {
    @unbegun_size(id) is not none and @is_waiting(id)
  }

  // Only now is it known whether a free worker began it. Failing drops the whole change, so an
  // answer that made a place for it is kept after all.
  if @backlog.byte_count > @quotas.backlog_bytes { fail Refusal.relay_full }
  id
}

// Gives a kept answer to a new connection, whose caller has the copy that the bookmark stands for.
pub fn Relay.rejoin(edit self, edit tx: Tx, caller: Str, mark: Bookmark) -> Seat {
  // The owner always gets its answer, and nobody else gets or changes anything.
  claim succeeds == any id: JobId { (old self).owns(caller, mark, id) }
  claim if fails { fails :unknown_answer and identical(self, old self) }
  claim if succeeds {
    (old self).owns(caller, mark, result.job) and same_jobs_but(old self, self, result.job)
  }

  // The caller is taken to have the bookmark's copy, and the seat is newer than any other.
  claim if succeeds {
    (old @jobs).get(result.job) is some(before)
      and @jobs.get(result.job) is some(job)
      and identical(job.answer.transcript, rewound(before.answer.transcript, mark.place))
      and job.worker == before.worker
      and result.rejoins == job.rejoins == before.rejoins + 1
      and @custody_of(result.job) == Custody {
        caller,
        key: mark.key,
        rejoins: result.rejoins,
        is_ending_sent: before.is_ending_sent,
      }
  }

  id = @find_kept(caller, mark)
  edit job = @jobs.at_to_edit(id)
  job.answer.rewind(mark.place)
  job.rejoins += 1
  job.unattended_since = none
  wake_seats(edit tx, id)
  Seat { job: id, rejoins: job.rejoins }
}

pub fn Relay.forget(edit self, edit tx: Tx, caller: Str, mark: Bookmark) {
  claim succeeds == any id: JobId { (old self).owns(caller, mark, id) }
  claim if fails { fails :unknown_answer and identical(self, old self) }
  claim if succeeds {
    any id: JobId {
      (old self).owns(caller, mark, id) and not @jobs.has(id) and same_jobs_but(old self, self, id)
    }
  }

  id = @find_kept(caller, mark)
  @remove_job(edit tx, id)
  wake_seats(edit tx, id)
}

// Tells a connection that it has lost its answer, whether it's waiting for a notice or sending one.
fn wake_seats(edit tx: Tx, id: JobId) {
  tx.wake_all(notify_caller(id))
  tx.wake_all(notify_seats(id))
}

fn Relay.find_kept(self, caller: Str, mark: Bookmark) -> JobId {
  claim if succeeds {
    @owns(caller, mark, result)
  } else {
    every id: JobId { not @owns(caller, mark, id) }
  }

  ids = @jobs.keys_where((_, job) => job.is_named_by(caller, mark))
  prove every id: JobId { ids.has(id) == @owns(caller, mark, id) }
  ids.first() else fail Refusal.unknown_answer
}

// Why a connection no longer has its answer, if it doesn't.
pub fn Relay.dismissal(self, seat: Seat) -> Refusal? {
  job = @jobs.get(seat.job) else return :forgotten
  if job.rejoins == seat.rejoins { none } else { :replaced }
}

// Returns whether `take_notice` would give a notice or fail.
pub fn Relay.has_news(self, seat: Seat) -> Bool {
  @dismissal(seat) is not none or @jobs.at(seat.job).answer.transcript.has_notice()
}

// Returns the next thing to tell a caller, with a bookmark if the answer is kept.
pub fn Relay.take_notice(edit self, seat: Seat) -> (Notice, Bookmark?)? {
  // The notice comes from this job's transcript, and nothing else has any bearing on it.
  claim if succeeds {
    (old self).transcript_of(seat.job) is some(before)
      and identical((notice_of(result), @transcript_of(seat.job)), told(before))
  }

  claim same_transcripts_but(old self, self, seat.job)

  // Only the answer's latest connection gets one.
  claim succeeds == (old self).is_seated(seat)
  claim if fails { identical(self, old self) }

  // A kept answer's notices each have a bookmark, which stands for the copy that they leave.
  claim if succeeds and result is some((_, mark)) {
    @jobs.get(seat.job) is some(job)
      and mark?.key == job.key
      and (if mark is some(given) {
        job.answer.transcript.copy_at(given.place) == job.answer.transcript.callers_copy
      })
  }

  if @dismissal(seat) is some(reason) { fail reason }
  edit job = @jobs.at_to_edit(seat.job)
  notice = try job.answer.take_notice()
  (notice, job.key.map(key => Bookmark { key, place: job.answer.transcript.callers_place() }))
}

pub fn Relay.note_ending_sent(edit self, seat: Seat) {
  claim same_custody_but(old self, self, seat.job)
  claim if (old self).is_seated(seat) and (old self).custody_of(seat.job) is some(before) {
    @custody_of(seat.job) == Custody { ..before, is_ending_sent: true }
  } else {
    identical(self, old self)
  }

  if @dismissal(seat) is none { @jobs.at_to_edit(seat.job).is_ending_sent = true }
}

// Deals with the end of a caller's connection. It's safe to repeat.
pub fn Relay.leave(edit self, edit tx: Tx, seat: Seat) {
  claim same_jobs_but(old self, self, seat.job)

  // The going of a connection that has been replaced has no effect.
  claim (old self).is_seated(seat) or identical(self, old self)

  // Otherwise a kept answer goes on just as it was, with its worker, and any other is canceled.
  claim if (old self).is_seated(seat) and (old @jobs).get(seat.job) is some(before) {
    if before.key is none {
      not @jobs.has(seat.job)
    } else {
      @jobs.get(seat.job) is some(job)
        and job.unattended_since is not none
        and identical(job, Job { ..before, unattended_since: job.unattended_since })
        and same_workers_but(old self, self, none)
    }
  }

  if @dismissal(seat) is not none { return }
  if @jobs.at(seat.job).key is none { return @remove_job(edit tx, seat.job) }
  @jobs.at_to_edit(seat.job).unattended_since = Clock.monotonic()
}

fn Relay.forget_expired(edit self, edit tx: Tx, now: MonotonicTime) {
  // It forgets just the answers that have had no connection for the whole time.
  claim every id: JobId {
    identical(
      @jobs.get(id),
      if (old self).has_expired(id, now) { none } else { (old @jobs).get(id) },
    )
  }

  claim if (old self).is_dispatched() { @is_dispatched() }

  keep_time = @quotas.keep_time
  expired =
    @jobs.keys_where((_, job) => job.unattended_since is some(since) and now - since >= keep_time)
  prove every id: JobId { expired.has(id) == @has_expired(id, now) }
  for at, job_id in expired {
    invariant every id: JobId {
      identical(@jobs.get(id), if expired[..at].has(id) { none } else { (old @jobs).get(id) })
    }

    invariant keeps_questions(old self, self) and keeps_run_numbers(old self, self)

    @remove_job(edit tx, job_id)
  }
}

// Cancels a job, and frees all that it held. It's safe to repeat.
fn Relay.remove_job(edit self, edit tx: Tx, id: JobId) {
  claim not @jobs.has(id) and same_jobs_but(old self, self, id)
  claim if (old self).is_dispatched() { @is_dispatched() }
  claim if (old @jobs).get(id)?.caller is some(caller) {
    @owned_count(caller) == (old self).owned_count(caller) - 1
  }

  if not @jobs.has(id) { return }
  @stop_worker(edit tx, id)
  job = @jobs.at(id)
  if not job.is_begun { @backlog.remove(id, job.question.input.value.size) }
  @jobs.remove(id)
  @owners = proof_only(@owners.without(id))
}
