// The terms that the relay's claims use. None of this runs.
part of relay

spec fn Relay.job_of(self, id: WorkerId) -> JobId? {
  if @workers.get(id)?.activity is some(:working(job_id)) { job_id } else { none }
}

spec fn Relay.is_ready(self, id: WorkerId) -> Bool { @workers.get(id)?.activity is some(:ready(_)) }

// What a worker is offering to do, if it's free.
spec fn Relay.offer_of(self, id: WorkerId) -> Skill? {
  if @workers.get(id)?.activity is some(:ready(skill)) { skill } else { none }
}

spec fn Relay.transcript_of(self, id: JobId) -> Transcript? { @jobs.get(id)?.answer.transcript }

// The job that a message reports on, if it's about the run that its worker is doing now.
spec fn Relay.subject_of(self, id: WorkerId, message: WorkerMessage) -> JobId? {
  if message is :report(run, _) and @workers.get(id)?.run == run { @job_of(id) } else { none }
}

// The backlog

// The size of the job's input, if no worker has been given it yet.
spec fn Relay.unbegun_size(self, id: JobId) -> Size? {
  job = try @jobs.get(id)
  if job.is_begun { none } else { job.question.input.value.size }
}

// Whether the backlog hasn't grown, and is smaller by any question that has been begun.
spec fn frees_shares(before: Relay, after: Relay) -> Bool {
  freed = before.backlog.byte_count - after.backlog.byte_count
  freed >= 0 and every id: JobId {
    if before.unbegun_size(id) is some(size) and after.unbegun_size(id) != size { freed >= size }
  }
}

spec fn Relay.backlog_fits(self) -> Bool { @backlog.byte_count <= @quotas.backlog_bytes }

// An owner's quota

spec fn Relay.owned_count(self, caller: Str) -> Int {
  @owners.entry_list().count(entry => entry.value == caller)
}

// Kept answers

// All that decides who may read a job, and when it may be forgotten.
spec data Custody {
  caller: Text,
  key: AnswerKey?,
  rejoins: Int = 0,
  unattended_since: MonotonicTime? = none,
  is_ending_sent: Bool = false,
}

spec fn Relay.custody_of(self, id: JobId) -> Custody? {
  job = try @jobs.get(id)
  Custody {
    caller: job.caller,
    key: job.key,
    rejoins: job.rejoins,
    unattended_since: job.unattended_since,
    is_ending_sent: job.is_ending_sent,
  }
}

// Whether the job is this caller's, and the bookmark stands for a copy of its answer.
spec fn Relay.owns(self, caller: Str, mark: Bookmark, id: JobId) -> Bool {
  @jobs.get(id) is some(job)
    and job.caller == caller
    and job.key == mark.key
    and job.answer.transcript.copy_at(mark.place) is not none
}

// Since when the job has had no connection, if it's this caller's and its ending has been sent.
spec fn Relay.spare_since(self, caller: Str, id: JobId) -> MonotonicTime? {
  job = try @jobs.get(id)
  if job.caller == caller and job.is_ending_sent { job.unattended_since } else { none }
}

spec fn Relay.has_no_spare_of(self, caller: Str) -> Bool {
  every id: JobId { @spare_since(caller, id) is none }
}

// Whether the job is a spare one of this caller's, and no other has been unattended for longer.
spec fn Relay.is_first_spare_of(self, caller: Str, id: JobId) -> Bool {
  @spare_since(caller, id) is some(since) and every other: JobId {
    if @spare_since(caller, other) is some(other_since) { since <= other_since }
  }
}

// Whether one job has gone, and no other has come, gone or changed hands but the one that was
// added.
spec fn takes_place_of(before: Relay, after: Relay, added: JobId, gone: JobId) -> Bool {
  not after.jobs.has(gone) and every id: JobId {
    id == added or id == gone or after.custody_of(id) == before.custody_of(id)
  }
}

spec fn Relay.is_seated(self, seat: Seat) -> Bool { @jobs.get(seat.job)?.rejoins == seat.rejoins }

spec fn Relay.has_expired(self, id: JobId, now: MonotonicTime) -> Bool {
  @jobs.get(id)?.unattended_since is some(since) and now - since >= @quotas.keep_time
}

fn rewound(transcript: Transcript, place: Place) -> Transcript {
  var after = copy transcript
  after.rewind(place)
  after
}

// Who gets a worker

spec fn Relay.is_waiting(self, id: JobId) -> Bool {
  @jobs.get(id) is some(job)
    and job.worker is none
    and job.answer.transcript.ending is none
    and job.losses.paused_until is none
}

spec fn Relay.pause_of(self, id: JobId) -> MonotonicTime? { @jobs.get(id)?.losses.paused_until }

// The job's pause, if it's for longer than until `now`.
spec fn Relay.pause_after(self, id: JobId, now: MonotonicTime) -> MonotonicTime? {
  if @pause_of(id) is some(end) and end > now { end } else { none }
}

// Whether the skill is of the job's kind, and in the format of the worker who last added a page.
spec fn is_compatible(offered: Skill?, job: Job) -> Bool {
  offered is some(skill)
    and skill.kind == job.question.kind
    and (job.answer.format is none or job.answer.format == skill.format)
}

spec fn Relay.has_nobody_for(self, job: Job) -> Bool {
  every id: WorkerId { not is_compatible(@offer_of(id), job) }
}

spec fn Relay.has_no_worker_of(self, kind: Str) -> Bool {
  every id: WorkerId { @offer_of(id)?.kind != kind }
}

spec fn Relay.is_dispatched(self) -> Bool {
  every id: JobId {
    if @is_waiting(id) and @jobs.get(id) is some(job) { @has_nobody_for(job) }
  }
}

// Whether the job has ended, has a compatible worker, or has none to turn to.
spec fn Relay.is_served(self, id: JobId) -> Bool {
  @jobs.get(id) is some(job)
    and (job.answer.transcript.ending is not none
      or (job.worker is some(worker_id) and is_compatible(@workers.get(worker_id)?.skill, job))
      or @has_nobody_for(job))
}

// Whether no free worker went to a job while an older one, which it's compatible with, was left.
spec fn keeps_the_line(before: Relay, after: Relay) -> Bool {
  every worker_id: WorkerId {
    every id: JobId {
      if after.job_of(worker_id) is some(taker)
          and Int(id) < Int(taker)
          and after.is_waiting(id)
          and after.jobs.get(id) is some(job) {
        not is_compatible(before.offer_of(worker_id), job)
      }
    }
  }
}

spec fn bears_a_loss(before: Job, after: Job) -> Bool {
  count = after.losses.count
  is_counted = count == before.losses.count + 1
  (is_counted or count == before.losses.count)
    and (identical(after.answer.points, before.answer.points)
      or (is_counted and count % 3 == 0)
      or (is_counted and count >= 10 and after.answer.transcript.ending is some(:failed(_))))
    and (after.answer.transcript.ending == before.answer.transcript.ending
      or (is_counted and count >= 10))
    and after.losses.total == before.losses.total + 1
    and (after.losses.paused_until is none) == (before.losses.total == 0)
}

// What a worker has been told

spec fn Worker.last_order(self) -> Order? { @orders.last() else @last_taken }

// Whether the worker is of the job's kind, and has the job's input and the restart point that its
// pages are being compared from.
spec fn is_briefed(worker: Worker, job: Job) -> Bool {
  skill = worker.skill else return false
  (number, input, origin): (Int, Blob, Point?) = match worker.last_order() {
    some(:start(number, input)) => (number, input, none)
    some(:resume(number, input, point)) => (number, input, some(point))
    some(:stop(_)) | none => return false
  }

  number == worker.run
    and skill.kind == job.question.kind
    and input == job.question.input
    and match job.answer.run {
      some(run) => run.format == skill.format and run.origin == origin
      none => job.answer.transcript.ending is not none
    }
}

// What a report may do to an answer

// Whether the transcript was cut to its first `kept` pages and no further, and then given `added`.
spec fn is_rewritten(before: Transcript, after: Transcript, kept: Int, added: [Blob]) -> Bool {
  0 <= kept <= before.pages().size
    and after.pages() == before.pages()[..kept] + added
    and after.fewest_pages == min(before.fewest_pages, kept)
    and after.callers_copy == before.callers_copy
    and if kept < before.pages().size {
      transcript.records_cut(before, after, kept)
    } else {
      after.cuts == before.cuts
    }
}

// No rewrite changes the copy that a bookmark stands for.
pub proof fn rewriting_keeps_places(
  before: Transcript,
  after: Transcript,
  kept: Int,
  added: [Blob],
) {
  require is_rewritten(before, after, kept, added)
  claim transcript.keeps_places(before, after)
}

// Whether the transcript has kept its pages, and hasn't been completed.
spec fn is_left_alone(before: Transcript, after: Transcript) -> Bool {
  is_rewritten(before, after, before.pages().size, [])
    and (after.ending is not some(:complete) or before.ending is some(:complete))
}

// Output is only used after all the pages that its worker agrees with, and a page only replaces
// another that has different bytes.
spec fn follows_output(before: Answer, after: Transcript, output: Output) -> Bool {
  pages = before.transcript.pages()
  is_left_alone(before.transcript, after) or match output {
    :page(number, bytes) => is_rewritten(before.transcript, after, number - 1, [bytes])
      and answer.is_joined(before.run, pages[..number - 1])
      and pages.get(number - 1) != bytes
      and after.ending is not some(:complete)
    :end(page_count) => is_rewritten(before.transcript, after, page_count, [])
      and answer.is_joined(before.run, pages[..page_count])
      and after.ending is some(:complete)
    :point(_, _) => false
  }
}

spec fn follows_report(before: Answer, after: Transcript, report: Report) -> Bool {
  match report {
    :output(output) => follows_output(before, after, output)
    :bad_input | :bad_point => is_left_alone(before.transcript, after)
  }
}

// Whether it's the running worker's next page, or its end or its point after the last page, and
// contradicts nothing.
spec fn is_agreeable(before: Answer, output: Output) -> Bool {
  pages = before.transcript.pages()
  before.run is some(run) and match output {
    :page(number, bytes) =>
      number == run.reached + 1 and (pages.get(run.reached) else bytes) == bytes
    :end(page_count) => page_count == run.reached == pages.size
    :point(after, _) => 0 < after and after == run.reached == pages.size
  }
}

// Whether it comes next, but has other bytes than the page that's there, or ends before the last.
spec fn contradicts(before: Answer, output: Output) -> Bool {
  pages = before.transcript.pages()
  before.run is some(run) and match output {
    :page(number, bytes) =>
      number == run.reached + 1 and (pages.get(run.reached) else bytes) != bytes
    :end(page_count) => page_count == run.reached < pages.size
    :point(_, _) => false
  }
}

spec fn has_output(answer: Answer, output: Output) -> Bool {
  match output {
    :page(number, bytes) => answer.transcript.pages().get(number - 1) == bytes
    :end(_) => answer.transcript.ending is some(:complete)
    :point(after, state) => answer.transcript.ending is some(:failed(_))
      or (answer.points.last() is some(point) and point.after == after and point.state == state)
  }
}

spec fn quota_failure(transcript: Transcript, quotas: Quotas, has_room: Bool) -> Ending? {
  byte_count = transcript.pages().sum(page => page.value.size)
  if byte_count > quotas.answer_bytes or transcript.pages().size > quotas.answer_pages {
    return :failed(:too_large)
  }

  if has_room { none } else { :failed(:relay_full) }
}

// A transcript's next notice, and the transcript once that has been taken.
fn told(transcript: Transcript) -> (Notice?, Transcript?) {
  var after = copy transcript
  (after.take_notice(), after)
}

spec fn notice_of(taken: (Notice, Bookmark?)?) -> Notice? {
  if taken is some((notice, _)) { notice } else { none }
}

// What a change leaves alone

spec fn same_jobs_but(before: Relay, after: Relay, id: JobId) -> Bool {
  every other: JobId {
    other == id or identical(after.jobs.get(other), before.jobs.get(other))
  }
}

spec fn same_workers_but(before: Relay, after: Relay, id: WorkerId?) -> Bool {
  every other: WorkerId {
    other == id or identical(after.workers.get(other), before.workers.get(other))
  }
}

spec fn same_transcripts_but(before: Relay, after: Relay, id: JobId?) -> Bool {
  every other: JobId {
    other == id or identical(after.transcript_of(other), before.transcript_of(other))
  }
}

spec fn same_points_and_losses(before: Relay, after: Relay) -> Bool {
  every id: JobId {
    identical(after.jobs.get(id)?.answer.points, before.jobs.get(id)?.answer.points)
      and identical(after.jobs.get(id)?.losses, before.jobs.get(id)?.losses)
  }
}

spec fn same_custody_but(before: Relay, after: Relay, id: JobId?) -> Bool {
  every other: JobId {
    other == id or after.custody_of(other) == before.custody_of(other)
  }
}

spec fn same_pauses_but(before: Relay, after: Relay, id: JobId?) -> Bool {
  every other: JobId {
    other == id or not after.jobs.has(other) or after.pause_of(other) == before.pause_of(other)
  }
}

// Whether each free worker is still free or has a job, on the terms that it offered.
spec fn keeps_offers(before: Relay, after: Relay) -> Bool {
  every id: WorkerId {
    if before.offer_of(id) is some(skill) {
      after.workers.get(id)?.skill == skill and (after.is_ready(id) or after.job_of(id) is not none)
    }
  }
}

spec fn keeps_questions(before: Relay, after: Relay) -> Bool {
  after.last_id >= before.last_id and every id: JobId {
    if after.jobs.get(id) is some(job) {
      before.jobs.get(id)?.question == job.question or Int(id) > before.last_id
    }
  }
}

spec fn keeps_run_numbers(before: Relay, after: Relay) -> Bool {
  every id: WorkerId {
    if after.workers.get(id) is some(worker) {
      match before.workers.get(id) {
        some(was) => worker.run > was.run
          or (worker.run == was.run
            and (after.job_of(id) is none or worker.activity == was.activity))
        none => Int(id) > before.last_id
      }
    }
  }
}
