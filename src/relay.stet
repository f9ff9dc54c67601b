// The state that all connections share: which worker is on which caller's answer.
import runtime
import shared_state { SharedState, Table, Tx, Visitor }
import tasks
import ./answer { Answer, Point, Verdict }
import ./backlog { Backlog }
import ./bookmark { AnswerKey, Bookmark }
import ./losses { Losses }
import ./session { Refusal }
import ./transcript { Blob, Ending, Failure, Notice, Place, Transcript }
import ./wire { Order, Output, Question, Report, Skill, WorkerMessage }

part relay/job
part relay/pairing
part relay/terms

// How many workers may differ from the pages that are there before the relay believes the last.
const max_dissenters = 3

// A pause lasts until the first tick after its time is up, which has to be within 2 s of the loss.
const tick_interval = 500ms

const notice_added = tasks.Notify.new()
const seat_lost = tasks.Notify.new()
const order_added = tasks.Notify.new()

// Every page stays in memory for as long as its job does, since a worker may have to repeat it.
pub data Quotas {
  answer_bytes: Int = 2 << 30,
  answer_pages: Int = 1_000_000,
  jobs_per_caller: Size = 1000,
  backlog_bytes: Int = Int.max_value(),  // for all the questions that no worker has begun
  spare_bytes: Int = Int.max_value(),    // for spare answers, until their room is needed
  keep_time: Duration = forever,         // for a kept answer that has no connection
}

// Both count up, so a lower one is older.
pub type JobId = distinct Int
pub type WorkerId = distinct Int

pub fn notify_caller(id: JobId) -> tasks.Notify { notice_added.derive(Int(id)) }
pub fn notify_seats(id: JobId) -> tasks.Notify { seat_lost.derive(Int(id)) }
pub fn notify_worker(id: WorkerId) -> tasks.Notify { order_added.derive(Int(id)) }

// One connection's hold on a job. It's lost when another connection rejoins.
pub data Seat { job: JobId, rejoins: Int = 0 }

type Activity = unready | ready(Skill) | working(JobId)

type Worker {
  activity: Activity = :unready,
  run: Int = 0,  // the number of its latest run
  orders: List<Order> = [],

  // For proofs: what it last said it was ready for, and the last order that its connection took.
  skill: ProofOnly<Skill?> = proof_only(none),
  last_taken: ProofOnly<Order?> = proof_only(none),
}
  claim if @activity is :ready(skill) { @skill == skill }
  claim @run >= if @activity is :working(_) { 1 } else { 0 }

pub shared port Shared = SharedState<Relay>

pub type Relay {
  quotas: Quotas = Quotas {},
  jobs: Table<JobId, Job> = Table(),
  workers: Table<WorkerId, Worker> = Table(),
  backlog: Backlog = Backlog(),
  last_id: Int = 0,

  // For proofs: whose each job is, in a form that they can count.
  owners: ProofOnly<SpecMap<JobId, Text>> = proof_only(SpecMap<JobId, Text>()),
}
  // A job and its worker agree that they're paired, so neither has a second.
  claim every id: JobId {
    if @jobs.get(id) is some(job) and job.worker is some(worker_id) { @job_of(worker_id) == id }
  }
  claim every id: WorkerId {
    if @job_of(id) is some(job_id) { @jobs.get(job_id) is some(job) and job.worker == id }
  }

  // A job's worker was last told to answer that job's question, under its present run number.
  claim every id: JobId {
    if @jobs.get(id) is some(job) and job.worker is some(worker_id) {
      @workers.get(worker_id) is some(worker) and is_briefed(worker, job)
    }
  }

  // A job keeps its question, and a run's number never comes to mean another run.
  claim every method {
    keeps_questions(old self, self) and keeps_run_numbers(old self, self)
  }

  // No id is given out twice, so a newcomer never takes over someone else's row.
  claim every id: JobId {
    if @jobs.has(id) { Int(id) <= @last_id }
  }
  claim every id: WorkerId {
    if @workers.has(id) { Int(id) <= @last_id }
  }

  // The backlog is exactly the questions that no worker has begun, and stays within its quota.
  claim every id: JobId { @backlog.sizes.get(id) == @unbegun_size(id) }
  claim every method {
    @quotas == old @quotas and if (old self).backlog_fits() and succeeds { @backlog_fits() }
  }

  // An owner never has more questions than its quota.
  claim every id: JobId { @owners.get(id) == @jobs.get(id)?.caller }
  claim every caller: Text { @owned_count(caller) <= @quotas.jobs_per_caller }

  // Nothing else adds or forgets a job, or changes whose it is and who has it.
  claim every method except [
    ask,
    make_place,
    rejoin,
    note_ending_sent,
    leave,
    forget,
    forget_expired,
    forget_spare,
    remove_job,
  ] { same_custody_but(old self, self, none) }

  // Only a loss begins a pause, and only a tick ends it.
  claim every method except [remove_worker, tick, end_pause] {
    same_pauses_but(old self, self, none)
  }

  // No change leaves a job waiting while a compatible worker is free. A paused one isn't waiting.
  claim every pub method {
    if (old self).is_dispatched() and succeeds { @is_dispatched() }
  }

  // An answer begins empty, and only a worker's message changes its pages.
  claim every pub method except [hear, take_notice, rejoin] {
    every id: JobId {
      if @transcript_of(id) is some(after) {
        if (old self).transcript_of(id) is some(before) {
          is_left_alone(before, after)
        } else {
          after.pages.is_empty() and after.callers_copy.is_empty() and after.ending is none
        }
      }
    }
  }

pub proof fn new_relay_is_dispatched() { claim Relay {}.is_dispatched() }

fn Relay.visit_tables(edit self, edit visitor: Visitor) {
  @jobs.visit_with_rows(edit visitor, Job.visit_tables)
  @workers.visit(edit visitor)
}

pub fn new(keep_time: Duration) -> SharedState<Relay> {
  var quotas = Quotas { keep_time }
  if runtime.read(:memory_limit) is some(limit) {
    quotas.backlog_bytes = limit / 4
    quotas.spare_bytes = limit / 4
  }

  shared_state.new(Relay { quotas }, Relay.visit_tables)
}

// Pauses, patience and the time that an answer is kept all run out with no message to say so.
pub fn tick_regularly() {
  while tasks.sleep(tick_interval) is :woke {
    tasks.isolated(() => shared_state.change(Shared, (state, tx) => {
      now = Clock.monotonic()
      state.forget_expired(edit tx, now)
      state.tick(edit tx, now)
    })) catch why {
      Log.line("couldn't dispatch: {why}")
    }
  }
}

// Callers

// With a key, the answer is kept.
pub fn Relay.ask(
  edit self,
  edit tx: Tx,
  caller: Str,
  question: Question,
  key: AnswerKey? = none,
) -> JobId {
  spec is_full = (old self).job_count(caller) >= old @quotas.jobs_per_caller

  // A question is only refused if its owner has no place and none can be made, or if it would have
  // to wait and doesn't fit.
  claim if is_full and (old self).has_no_spare_of(caller) {
    fails :too_many_questions
  } else {
    succeeds
      or (fails :relay_full
        and old @backlog.byte_count + question.input.value.size > @quotas.backlog_bytes
        and (if (old self).backlog_fits() { @has_no_worker_of(question.kind) }))
  }

  claim if succeeds {
    not (old @jobs).has(result) and @jobs.get(result)?.question == question
  }

  claim if succeeds { @custody_of(result) == Custody { caller, key } }

  // If its owner is full, it takes the place of just one answer. Otherwise it costs none.
  claim if succeeds {
    if is_full {
      any gone: JobId {
        (old self).is_first_spare_of(caller, gone) and takes_place_of(old self, self, result, gone)
      }
    } else {
      same_custody_but(old self, self, result)
    }
  }

  // Nobody else loses an answer, and nor does its owner lose one that it's reading or has yet to.
  claim every id: JobId {
    if (old @jobs).get(id) is some(job) and not @jobs.has(id) {
      job.caller == caller and job.is_ending_sent and job.unattended_since is not none
    }
  }

  if @job_count(caller) >= @quotas.jobs_per_caller { @make_place(edit tx, caller) }
  spec placed = self
  @last_id += 1
  id = JobId(@last_id)
  @jobs.put(id, Job { caller, question, key, waiting_since: Clock.monotonic() })
  @owners = proof_only(@owners.with_entry(id, caller))
  @backlog.add(id, question.input.value.size)
  @dispatch(edit tx)

  prove same_custody_but(placed, self, id)
  prove if (old self).backlog_fits() and not @backlog_fits() {
    @unbegun_size(id) is not none and @is_waiting(id)
  }

  // Only now is it known whether a free worker began it. Failing drops the whole change, so an
  // answer that made a place for it is kept after all.
  if @backlog.byte_count > @quotas.backlog_bytes { fail Refusal.relay_full }
  id
}

fn Relay.job_count(self, caller: Str) -> Int {
  claim result >= @owned_count(caller)

  ids = @jobs.keys_where((_, job) => job.caller == caller)
  prove every id: JobId { ids.has(id) == (@owners.get(id) == caller) }
  proof pigeonhole(
    @owners.entry_list().filter(entry => entry.value == caller),
    entry => entry.key,
    ids,
  )
  ids.size
}

// Forgets the caller's spare answer that has been unattended longest, and fails if it has none.
fn Relay.make_place(edit self, edit tx: Tx, caller: Str) {
  claim if (old self).is_dispatched() { @is_dispatched() }
  claim @backlog.byte_count <= old @backlog.byte_count
  claim if succeeds { @owned_count(caller) == (old self).owned_count(caller) - 1 }
  claim if (old self).has_no_spare_of(caller) {
    fails :too_many_questions and identical(self, old self)
  } else {
    succeeds and any id: JobId {
      (old self).is_first_spare_of(caller, id)
        and not @jobs.has(id)
        and same_jobs_but(old self, self, id)
    }
  }

  id = @first_spare_of(caller) else fail Refusal.too_many_questions
  tx.log_after_commit("job {Int(id)} was forgotten to make a place")
  @remove_job(edit tx, id)
}

fn Relay.first_spare_of(self, caller: Str) -> JobId? {
  claim if result is some(id) { @is_first_spare_of(caller, id) } else { @has_no_spare_of(caller) }

  ids = @jobs.keys_where((_, job) => job.caller == caller and job.is_spare())
  prove every id: JobId { ids.has(id) == (@spare_since(caller, id) is not none) }
  ids.min_by(id => @jobs.at(id).left_at())
}

// Gives a kept answer to a new connection, whose caller has the copy that the bookmark stands for.
pub fn Relay.rejoin(edit self, edit tx: Tx, caller: Str, mark: Bookmark) -> Seat {
  // The owner always gets its answer, and nobody else gets or changes anything.
  claim succeeds == any id: JobId { (old self).owns(caller, mark, id) }
  claim if fails { fails :unknown_answer and identical(self, old self) }
  claim if succeeds {
    (old self).owns(caller, mark, result.job) and same_jobs_but(old self, self, result.job)
  }

  // The caller is taken to have the bookmark's copy, and the seat is newer than any other.
  claim if succeeds {
    (old @jobs).get(result.job) is some(before)
      and @jobs.get(result.job) is some(job)
      and identical(job.answer.transcript, rewound(before.answer.transcript, mark.place))
      and job.worker == before.worker
      and result.rejoins == job.rejoins == before.rejoins + 1
      and @custody_of(result.job) == Custody {
        caller,
        key: mark.key,
        rejoins: result.rejoins,
        is_ending_sent: before.is_ending_sent,
      }
  }

  id = @find_kept(caller, mark)
  edit job = @jobs.at_to_edit(id)
  job.answer.rewind(mark.place)
  job.rejoins += 1
  job.unattended_since = none
  wake_seats(edit tx, id)
  Seat { job: id, rejoins: job.rejoins }
}

pub fn Relay.forget(edit self, edit tx: Tx, caller: Str, mark: Bookmark) {
  claim succeeds == any id: JobId { (old self).owns(caller, mark, id) }
  claim if fails { fails :unknown_answer and identical(self, old self) }
  claim if succeeds {
    any id: JobId {
      (old self).owns(caller, mark, id) and not @jobs.has(id) and same_jobs_but(old self, self, id)
    }
  }

  id = @find_kept(caller, mark)
  @remove_job(edit tx, id)
  wake_seats(edit tx, id)
}

// Tells a connection that it has lost its answer, whether it's waiting for a notice or sending one.
fn wake_seats(edit tx: Tx, id: JobId) {
  tx.wake_all(notify_caller(id))
  tx.wake_all(notify_seats(id))
}

fn Relay.find_kept(self, caller: Str, mark: Bookmark) -> JobId {
  claim if succeeds {
    @owns(caller, mark, result)
  } else {
    every id: JobId { not @owns(caller, mark, id) }
  }

  ids = @jobs.keys_where((_, job) => job.is_named_by(caller, mark))
  prove every id: JobId { ids.has(id) == @owns(caller, mark, id) }
  ids.first() else fail Refusal.unknown_answer
}

// Why a connection no longer has its answer, if it doesn't.
pub fn Relay.dismissal(self, seat: Seat) -> Refusal? {
  job = @jobs.get(seat.job) else return :forgotten
  if job.rejoins == seat.rejoins { none } else { :replaced }
}

// Returns whether `take_notice` would give a notice or fail.
pub fn Relay.has_news(self, seat: Seat) -> Bool {
  @dismissal(seat) is not none or @jobs.at(seat.job).answer.transcript.has_notice()
}

// Returns the next thing to tell a caller, with a bookmark if the answer is kept.
pub fn Relay.take_notice(edit self, seat: Seat) -> (Notice, Bookmark?)? {
  // The notice comes from this job's transcript, and nothing else has any bearing on it.
  claim if succeeds {
    (old self).transcript_of(seat.job) is some(before)
      and identical((notice_of(result), @transcript_of(seat.job)), told(before))
  }

  claim same_transcripts_but(old self, self, seat.job)

  // Only the answer's latest connection gets one.
  claim succeeds == (old self).is_seated(seat)
  claim if fails { identical(self, old self) }

  // A kept answer's notices each have a bookmark, which stands for the copy that they leave.
  claim if succeeds and result is some((_, mark)) {
    @jobs.get(seat.job) is some(job)
      and mark?.key == job.key
      and (if mark is some(given) {
        job.answer.transcript.copy_at(given.place) == job.answer.transcript.callers_copy
      })
  }

  if @dismissal(seat) is some(reason) { fail reason }
  edit job = @jobs.at_to_edit(seat.job)
  notice = try job.answer.take_notice()
  (notice, job.key.map(key => Bookmark { key, place: job.answer.transcript.callers_place() }))
}

pub fn Relay.note_ending_sent(edit self, seat: Seat) {
  claim same_custody_but(old self, self, seat.job)
  claim if (old self).is_seated(seat) and (old self).custody_of(seat.job) is some(before) {
    @custody_of(seat.job) == Custody { ..before, is_ending_sent: true }
  } else {
    identical(self, old self)
  }

  if @dismissal(seat) is none { @jobs.at_to_edit(seat.job).is_ending_sent = true }
}

// Deals with the end of a caller's connection. It's safe to repeat.
pub fn Relay.leave(edit self, edit tx: Tx, seat: Seat) {
  claim same_jobs_but(old self, self, seat.job)

  // The going of a connection that has been replaced has no effect.
  claim (old self).is_seated(seat) or identical(self, old self)

  // Otherwise a kept answer goes on just as it was, with its worker, and any other is canceled.
  claim if (old self).is_seated(seat) and (old @jobs).get(seat.job) is some(before) {
    if before.key is none {
      not @jobs.has(seat.job)
    } else {
      @jobs.get(seat.job) is some(job)
        and job.unattended_since is not none
        and identical(job, Job { ..before, unattended_since: job.unattended_since })
        and same_workers_but(old self, self, none)
    }
  }

  if @dismissal(seat) is not none { return }
  if @jobs.at(seat.job).key is none { return @remove_job(edit tx, seat.job) }
  @jobs.at_to_edit(seat.job).unattended_since = Clock.monotonic()
}

fn Relay.forget_expired(edit self, edit tx: Tx, now: MonotonicTime) {
  // It forgets just the answers that have had no connection for the whole time.
  claim every id: JobId {
    identical(
      @jobs.get(id),
      if (old self).has_expired(id, now) { none } else { (old @jobs).get(id) },
    )
  }

  claim if (old self).is_dispatched() { @is_dispatched() }

  keep_time = @quotas.keep_time
  expired =
    @jobs.keys_where((_, job) => job.unattended_since is some(since) and now - since >= keep_time)
  prove every id: JobId { expired.has(id) == @has_expired(id, now) }
  for at, job_id in expired {
    invariant every id: JobId {
      identical(@jobs.get(id), if expired[..at].has(id) { none } else { (old @jobs).get(id) })
    }

    invariant keeps_questions(old self, self) and keeps_run_numbers(old self, self)

    @remove_job(edit tx, job_id)
  }
}

// Returns the jobs that may be forgotten to make room, longest unattended first.
pub fn Relay.spare_jobs(self) -> List<JobId> {
  ids = @jobs.keys_where((_, job) => job.is_spare())
  ids.sorted_by(id => @jobs.at(id).left_at())
}

pub fn Relay.is_spare(self, id: JobId) -> Bool { @jobs.get(id)?.is_spare() else false }

// Returns the spare jobs that may go before their room is needed, longest unattended first.
pub fn Relay.surplus_jobs(self) -> List<JobId> {
  // There are usually none, and then nothing has to be sorted.
  var total = 0
  @jobs.each((_, job) => if job.is_spare() { total += job.byte_count() })
  if total <= @quotas.spare_bytes { return [] }

  var ids = @spare_jobs()
  ids.truncate(surplus_count(ids.map(id => @jobs.at(id).byte_count()), @quotas.spare_bytes))
  ids
}

// Returns how many of the first can go, and still leave more than the quota.
fn surplus_count(sizes: [Int], quota: Int) -> Size {
  claim result <= sizes.size and every count in 1..=result { sizes[count..].sum() > quota }
  claim result == sizes.size or sizes[result + 1..].sum() <= quota

  var left = sizes.sum()
  for at, size in sizes {
    invariant left == sizes[at..].sum() and every count in 1..=at { sizes[count..].sum() > quota }

    left -= size
    if left <= quota { return at }
  }

  sizes.size
}

pub fn Relay.forget_spare(edit self, edit tx: Tx, id: JobId) {
  // An answer is never forgotten for room while it has a connection, or before its ending is sent.
  claim same_jobs_but(old self, self, id)
  claim if (old self).custody_of(id) is some(before)
      and before.is_ending_sent
      and before.unattended_since is not none {
    not @jobs.has(id)
  } else {
    identical(self, old self)
  }

  if not @is_spare(id) { return }
  tx.log_after_commit("job {Int(id)} was forgotten to make room")
  @remove_job(edit tx, id)
}

// Cancels a job, and frees all that it held. It's safe to repeat.
fn Relay.remove_job(edit self, edit tx: Tx, id: JobId) {
  claim not @jobs.has(id) and same_jobs_but(old self, self, id)
  claim if (old self).is_dispatched() { @is_dispatched() }
  claim if (old @jobs).get(id)?.caller is some(caller) {
    @owned_count(caller) == (old self).owned_count(caller) - 1
  }

  if not @jobs.has(id) { return }
  @stop_worker(edit tx, id)
  job = @jobs.at(id)
  if not job.is_begun { @backlog.remove(id, job.question.input.value.size) }
  @jobs.remove(id)
  @owners = proof_only(@owners.without(id))
}

// Workers

pub fn Relay.add_worker(edit self) -> WorkerId {
  claim not (old @workers).has(result) and @workers.has(result)

  @last_id += 1
  id = WorkerId(@last_id)
  @workers.put(id, Worker {})
  id
}

pub fn Relay.is_working(self, id: WorkerId) -> Bool { @workers.at(id).activity is :working(_) }

pub fn Relay.has_orders(self, id: WorkerId) -> Bool { not @workers.at(id).orders.is_empty() }

pub fn Relay.take_orders(edit self, id: WorkerId) -> List<Order> {
  claim (old @workers).get(id)?.orders == result
  claim @workers.get(id) is some(worker) and worker.orders.is_empty()
  claim same_workers_but(old self, self, id)

  edit worker = @workers.at_to_edit(id)
  worker.last_taken = proof_only(worker.last_order())
  replace(edit worker.orders, [])
}

// Returns the job that the worker is on, if this is its present run.
fn Relay.job_in_run(self, id: WorkerId, run: Int) -> JobId? {
  claim result == if @workers.get(id)?.run == run { @job_of(id) } else { none }

  worker = @workers.at(id)
  if run == worker.run and worker.activity is :working(job_id) { job_id } else { none }
}

// Returns whether the message would fail an answer if memory were short.
pub fn Relay.needs_room(self, id: WorkerId, message: WorkerMessage) -> Bool {
  :report(run, report) = message else return false
  job_id = @job_in_run(id, run) else return false
  last_page = @jobs.at(job_id).answer.transcript.page_count
  is_ending = report is :bad_input or report == :output(:end(last_page))
  not is_ending
}

// Fails with a Refusal if the message breaks the protocol. `has_room` says whether the process has
// the memory to keep more.
pub fn Relay.hear(edit self, edit tx: Tx, id: WorkerId, message: WorkerMessage, has_room: Bool) {
  spec subject = (old self).subject_of(id, message)

  // A message touches no transcript but that of the run which its worker is doing now.
  claim same_transcripts_but(old self, self, subject)

  // A worker that isn't on a job is always taken at its word that it's ready.
  claim if message is :ready(skill) and (old self).job_of(id) is none {
    succeeds and @workers.get(id)?.skill == skill and (@is_ready(id) or @job_of(id) is not none)
  }

  // A late report from a worker that has been replaced changes nothing at all.
  claim if message is :report(run, _) and subject is none {
    identical(self, old self) and succeeds == (1 <= run <= (old @workers).at(id).run)
  }

  // Any other only does what it says, and output that contradicts nothing is always used.
  claim if subject is some(job_id) and message is :report(_, report) {
    (old @jobs).get(job_id) is some(before)
      and @jobs.get(job_id)?.answer is some(after)
      and follows_report(before.answer, after.transcript, report)
      and (if report is :output(output) and is_agreeable(before.answer, output) {
        succeeds and has_output(after, output)
      })
  }

  worker = @workers.at(id)
  match message {
    :ready(skill) => {
      if worker.activity is :working(_) { fail Refusal.bad_message }
      edit free = @workers.at_to_edit(id)
      free.skill = proof_only(skill)
      free.activity = :ready(skill)
      @dispatch(edit tx)
    }
    :alive => {}
    :report(run, report) => {
      if not (1 <= run <= worker.run) { fail Refusal.bad_message }

      // Any other report is from a run that's over, and may have crossed its `stop` on the way.
      if @job_in_run(id, run) is some(job_id) {
        @hear_report(edit tx, job_id, id, report)
        @enforce_quotas(edit tx, job_id, has_room)
      }
    }
  }
}

// Deals with a page or a point that there was no memory to read.
pub fn Relay.miss_output(edit self, edit tx: Tx, id: WorkerId, run: Int) {
  // It fails just the answer that the worker is doing in that run, and counts no loss.
  claim if (old @workers).get(id)?.run == run and (old self).job_of(id) is some(job_id) {
    @transcript_of(job_id)?.ending is some(:failed(:relay_full))
      and identical(@jobs.get(job_id)?.losses, (old @jobs).get(job_id)?.losses)
      and same_jobs_but(old self, self, job_id)
  } else {
    identical(self, old self)
  }

  job_id = @job_in_run(id, run) else return
  @fail_answer(edit tx, job_id, :relay_full)
  tx.wake_all(notify_caller(job_id))
}

fn Relay.hear_report(edit self, edit tx: Tx, id: JobId, worker_id: WorkerId, report: Report) {
  proved require @job_of(worker_id) == id
  claim if (old self).is_dispatched() and succeeds { @is_dispatched() }
  claim same_transcripts_but(old self, self, id)
  claim (old @jobs).get(id) is some(before)
    and @jobs.get(id)?.answer is some(after)
    and follows_report(before.answer, after.transcript, report)
    and (if report is :output(output) and is_agreeable(before.answer, output) {
      succeeds and has_output(after, output)
    })

  match report {
    :output(output) => @hear_output(edit tx, id, worker_id, output)
    :bad_input => @hear_bad_input(id)
    :bad_point => @hear_bad_point(edit tx, id)
  }

  @release_if_ended(id)
  tx.wake_all(notify_caller(id))
}

fn Relay.release_if_ended(edit self, id: JobId) {
  claim if (old self).is_dispatched() { @is_dispatched() }
  claim same_transcripts_but(old self, self, none)
  claim identical(@jobs.get(id)?.answer, (old @jobs).get(id)?.answer)

  if @jobs.at(id).answer.transcript.ending is not none { _ = @release_worker(id) }
}

fn Relay.hear_bad_input(edit self, id: JobId) {
  claim if (old self).is_dispatched() { @is_dispatched() }
  claim same_transcripts_but(old self, self, id)
  claim (old self).transcript_of(id) is some(before)
    and @transcript_of(id) is some(after)
    and is_left_alone(before, after)

  @jobs.at_to_edit(id).answer.give_up(:bad_input)
}

fn Relay.hear_bad_point(edit self, edit tx: Tx, id: JobId) {
  claim if succeeds { @is_dispatched() }
  claim same_transcripts_but(old self, self, none)

  if not @jobs.at_to_edit(id).answer.distrust_point() { fail Refusal.bad_message }
  _ = @release_worker(id)
  @dispatch(edit tx)
}

fn Relay.hear_output(edit self, edit tx: Tx, id: JobId, worker_id: WorkerId, output: Output) {
  proved require @job_of(worker_id) == id
  claim if (old self).is_dispatched() and succeeds { @is_dispatched() }
  claim same_transcripts_but(old self, self, id)
  claim (old @jobs).get(id) is some(before)
    and @jobs.get(id)?.answer is some(after)
    and follows_output(before.answer, after.transcript, output)
    and (if is_agreeable(before.answer, output) { succeeds and has_output(after, output) })

  prove @pause_of(id) is none  // It has a worker.
  match @jobs.at_to_edit(id).offer(output) {
    :out_of_order => fail Refusal.bad_message
    :differs => @settle_difference(edit tx, id, worker_id, output)
    :accepted => {}
  }
}

// Deals with output that contradicts the pages that are already there.
fn Relay.settle_difference(edit self, edit tx: Tx, id: JobId, worker_id: WorkerId, output: Output) {
  proved require @job_of(worker_id) == id
  proved require @jobs.get(id) is some(job) and contradicts(job.answer, output)
  claim if (old self).is_dispatched() and succeeds { @is_dispatched() }
  claim same_transcripts_but(old self, self, id)
  claim (old @jobs).get(id) is some(before)
    and @transcript_of(id) is some(after)
    and follows_output(before.answer, after, output)

  prove @pause_of(id) is none  // It has a worker.
  tx.log_after_commit("job {Int(id)} got different pages from worker {Int(worker_id)}")
  _ = @jobs.at_to_edit(id).dissenters.push_unique(worker_id)
  if @jobs.at(id).dissenters.size < max_dissenters
      and @choose_worker(@jobs.at(id)) is some((other_id, :compatible)) {
    @stop_worker(edit tx, id)
    @assign(edit tx, id, other_id)
  } else {
    @believe_worker(edit tx, id, output)
  }
}

// Takes the worker's output in place of the pages that it contradicts.
fn Relay.believe_worker(edit self, edit tx: Tx, id: JobId, output: Output) {
  proved require @jobs.get(id) is some(job)
    and job.worker is not none
    and contradicts(job.answer, output)
  claim if (old self).is_dispatched() and succeeds { @is_dispatched() }
  claim same_transcripts_but(old self, self, id)
  claim (old @jobs).get(id) is some(before)
    and @transcript_of(id) is some(after)
    and follows_output(before.answer, after, output)

  prove @pause_of(id) is none  // It has a worker.
  edit job = @jobs.at_to_edit(id)
  job.dissenters.clear()
  if job.answer.discard_unmatched() {
    kept = job.answer.transcript.page_count
    tx.log_after_commit("job {Int(id)} discarded the pages after {kept}")
    verdict = job.offer(output)
    prove verdict is :accepted  // So no claim rests on this panic.
    if verdict is not :accepted { panic("nothing is left to differ from") }
    prove same_jobs_but(old self, self, id) and @pause_of(id) is none  // This steadies the proof.
    return
  }

  // Not one page matched, so nothing says that the point itself is sound.
  job.answer.distrust_point()
  prove is_left_alone((old @jobs).at(id).answer.transcript, job.answer.transcript)
  @stop_worker(edit tx, id)
  prove same_transcripts_but(old self, self, none) and same_pauses_but(old self, self, none)
  @dispatch(edit tx)
}

fn Relay.enforce_quotas(edit self, edit tx: Tx, id: JobId, has_room: Bool) {
  claim identical(@jobs.get(id)?.losses, (old @jobs).get(id)?.losses)
  claim identical(self, old self) or @transcript_of(id)?.ending is some(:failed(_))
  claim if (old self).is_dispatched() { @is_dispatched() }
  claim same_jobs_but(old self, self, id)

  // It only ever fails an answer, and only one that's unfinished and too large for the room.
  claim (old self).transcript_of(id) is some(before)
    and @transcript_of(id) is some(after)
    and is_left_alone(before, after)
    and after.ending == (before.ending else quota_failure(before, old @quotas, has_room))

  transcript = @jobs.at(id).answer.transcript
  if transcript.ending is not none { return }
  if transcript.byte_count > @quotas.answer_bytes or transcript.page_count > @quotas.answer_pages {
    @fail_answer(edit tx, id, :too_large)
  } else if not has_room {
    @fail_answer(edit tx, id, :relay_full)
  }
}

// Ends an unfinished answer, and stops its worker.
fn Relay.fail_answer(edit self, edit tx: Tx, id: JobId, failure: Failure) {
  claim identical(@jobs.get(id)?.losses, (old @jobs).get(id)?.losses)
  claim if (old self).is_dispatched() { @is_dispatched() }
  claim same_jobs_but(old self, self, id)
  claim (old self).transcript_of(id) is some(before)
    and @transcript_of(id) is some(after)
    and is_left_alone(before, after)
    and after.ending == some(:failed(failure))

  tx.log_after_commit("job {Int(id)} failed: {failure.word}")
  @jobs.at_to_edit(id).answer.give_up(failure)
  @stop_worker(edit tx, id)
}

// Forgets a worker whose connection has ended, and finds another for its job. It's safe to repeat.
// If it timed out, `silent_since` is when it was last heard from.
pub fn Relay.remove_worker(
  edit self,
  edit tx: Tx,
  id: WorkerId,
  silent_since: MonotonicTime? = none,
) {
  claim not @workers.has(id)

  // Its job has a compatible worker again, unless it's paused, none is left free or the relay has
  // given up.
  claim if (old self).job_of(id) is some(job_id) {
    @is_served(job_id) or @pause_of(job_id) is not none
  }

  claim same_pauses_but(old self, self, (old self).job_of(id))

  // If the job goes on, only every third loss in a row costs it a point. Only the tenth fails it,
  // and each but the first pauses it.
  claim if (old self).job_of(id) is some(job_id) {
    (old @jobs).get(job_id) is some(before)
      and @jobs.get(job_id) is some(job)
      and bears_a_loss(before, job)
  }

  if @workers.get(id)?.activity is some(:working(job_id)) {
    tx.log_after_commit("job {Int(job_id)} lost worker {Int(id)}")
    _ = @release_worker(job_id)
    now = Clock.monotonic()
    @jobs.at_to_edit(job_id).bear_loss(silent_since else now, now)

    // Saying this before the dispatch keeps the proof short.
    prove same_transcripts_but(old self, self, job_id)
      and is_left_alone(
        (old @jobs).at(job_id).answer.transcript,
        @jobs.at(job_id).answer.transcript,
      )
    tx.wake_all(notify_caller(job_id))
    @dispatch(edit tx)
    prove @is_served(job_id) or @pause_of(job_id) is not none  // This steadies the proof.
  }

  @workers.remove(id)
}
