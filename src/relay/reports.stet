// What a worker's messages do to its answer, and what happens when its pages differ.
part of relay

// How many workers may differ from the pages that are there before the relay believes the last.
const max_dissenters = 3

// Returns the job that the worker is on, if this is its present run.
fn Relay.job_in_run(self, id: WorkerId, run: Int) -> JobId? {
  claim result == if @workers.get(id)?.run == run { @job_of(id) } else { none }

  worker = @workers.at(id)
  if run == worker.run and worker.activity is :working(job_id) { job_id } else { none }
}

// Returns whether the message would fail an answer if memory were short.
pub fn Relay.needs_room(self, id: WorkerId, message: WorkerMessage) -> Bool {
  :report(run, report) = message else return false
  job_id = @job_in_run(id, run) else return false
  last_page = @jobs.at(job_id).answer.transcript.page_count()
  is_ending = report is :bad_input or report == :output(:end(last_page))
  not is_ending
}

// Fails with a Refusal if the message breaks the protocol. `has_room` says whether the process has
// the memory to keep more.
pub fn Relay.hear(edit self, edit tx: Tx, id: WorkerId, message: WorkerMessage, has_room: Bool) {
  spec subject = (old self).subject_of(id, message)

  // A message touches no transcript but that of the run which its worker is doing now.
  claim same_transcripts_but(old self, self, subject)

  // A worker that isn't on a job is always taken at its word that it's ready.
  claim if message is :ready(skill) and (old self).job_of(id) is none {
    succeeds and @workers.get(id)?.skill == skill and (@is_ready(id) or @job_of(id) is not none)
  }

  // A late report from a worker that has been replaced changes nothing at all.
  claim if message is :report(run, _) and subject is none {
    identical(self, old self) and succeeds == (1 <= run <= (old @workers).at(id).run)
  }

  // Any other only does what it says, and output that contradicts nothing is always used.
  claim if subject is some(job_id) and message is :report(_, report) {
    (old @jobs).get(job_id) is some(before)
      and @jobs.get(job_id)?.answer is some(after)
      and follows_report(before.answer, after.transcript, report)
      and (if report is :output(output) and is_agreeable(before.answer, output) {
        succeeds and has_output(after, output)
      })
  }

  worker = @workers.at(id)
  match message {
    :ready(skill) => {
      if worker.activity is :working(_) { fail Refusal.bad_message }
      edit free = @workers.at_to_edit(id)
      free.skill = proof_only(skill)
      free.activity = :ready(skill)
      @dispatch(edit tx)
    }
    :alive => {}
    :report(run, report) => {
      if not (1 <= run <= worker.run) { fail Refusal.bad_message }

      // Any other report is from a run that's over, and may have crossed its `stop` on the way.
      if @job_in_run(id, run) is some(job_id) {
        @hear_report(edit tx, job_id, id, report)
        @enforce_quotas(edit tx, job_id, has_room)
      }
    }
  }
}

// Deals with a page or a point that there was no memory to read.
pub fn Relay.miss_output(edit self, edit tx: Tx, id: WorkerId, run: Int) {
  // It fails just the answer that the worker is doing in that run, and counts no loss.
  claim if (old @workers).get(id)?.run == run and (old self).job_of(id) is some(job_id) {
    @transcript_of(job_id)?.ending is some(:failed(:relay_full))
      and identical(@jobs.get(job_id)?.losses, (old @jobs).get(job_id)?.losses)
      and same_jobs_but(old self, self, job_id)
  } else {
    identical(self, old self)
  }

  job_id = @job_in_run(id, run) else return
  @fail_answer(edit tx, job_id, :relay_full)
  tx.wake_all(notify_caller(job_id))
}

fn Relay.hear_report(edit self, edit tx: Tx, id: JobId, worker_id: WorkerId, report: Report) {
  proved require @job_of(worker_id) == id
  claim if (old self).is_dispatched() and succeeds { @is_dispatched() }
  claim same_transcripts_but(old self, self, id)
  claim (old @jobs).get(id) is some(before)
    and @jobs.get(id)?.answer is some(after)
    and follows_report(before.answer, after.transcript, report)
    and (if report is :output(output) and is_agreeable(before.answer, output) {
      succeeds and has_output(after, output)
    })

  match report {
    :output(output) => @hear_output(edit tx, id, worker_id, output)
    :bad_input => @hear_bad_input(id)
    :bad_point => @hear_bad_point(edit tx, id)
  }

  @release_if_ended(id)
  tx.wake_all(notify_caller(id))
}

fn Relay.release_if_ended(edit self, id: JobId) {
  claim if (old self).is_dispatched() { @is_dispatched() }
  claim same_transcripts_but(old self, self, none)
  claim identical(@jobs.get(id)?.answer, (old @jobs).get(id)?.answer)

  if @jobs.at(id).answer.transcript.ending is not none { _ = @release_worker(id) }
}

fn Relay.hear_bad_input(edit self, id: JobId) {
  claim if (old self).is_dispatched() { @is_dispatched() }
  claim same_transcripts_but(old self, self, id)
  claim (old self).transcript_of(id) is some(before)
    and @transcript_of(id) is some(after)
    and is_left_alone(before, after)

  @jobs.at_to_edit(id).answer.give_up(:bad_input)
}

fn Relay.hear_bad_point(edit self, edit tx: Tx, id: JobId) {
  claim if succeeds { @is_dispatched() }
  claim same_transcripts_but(old self, self, none)

  if not @jobs.at_to_edit(id).answer.distrust_point() { fail Refusal.bad_message }
  _ = @release_worker(id)
  @dispatch(edit tx)
}

fn Relay.hear_output(edit self, edit tx: Tx, id: JobId, worker_id: WorkerId, output: Output) {
  proved require @job_of(worker_id) == id
  claim if (old self).is_dispatched() and succeeds { @is_dispatched() }
  claim same_transcripts_but(old self, self, id)
  claim (old @jobs).get(id) is some(before)
    and @jobs.get(id)?.answer is some(after)
    and follows_output(before.answer, after.transcript, output)
    and (if is_agreeable(before.answer, output) { succeeds and has_output(after, output) })

  prove @pause_of(id) is none  // It has a worker.
  match @jobs.at_to_edit(id).offer(output) {
    :out_of_order => fail Refusal.bad_message
    :differs => @settle_difference(edit tx, id, worker_id, output)
    :accepted => {}
  }
}

// Deals with output that contradicts the pages that are already there.
fn Relay.settle_difference(edit self, edit tx: Tx, id: JobId, worker_id: WorkerId, output: Output) {
  proved require @job_of(worker_id) == id
  proved require @jobs.get(id) is some(job) and contradicts(job.answer, output)
  claim if (old self).is_dispatched() and succeeds { @is_dispatched() }
  claim same_transcripts_but(old self, self, id)
  claim (old @jobs).get(id) is some(before)
    and @transcript_of(id) is some(after)
    and follows_output(before.answer, after, output)

  prove @pause_of(id) is none  // It has a worker.
  tx.log_after_commit("job {Int(id)} got different pages from worker {Int(worker_id)}")
  _ = @jobs.at_to_edit(id).dissenters.push_unique(worker_id)
  if @jobs.at(id).dissenters.size < max_dissenters
      and @choose_worker(@jobs.at(id)) is some((other_id, :compatible)) {
    @stop_worker(edit tx, id)
    @assign(edit tx, id, other_id)
  } else {
    @believe_worker(edit tx, id, output)
  }
}

// Takes the worker's output in place of the pages that it contradicts.
fn Relay.believe_worker(edit self, edit tx: Tx, id: JobId, output: Output) {
  proved require @jobs.get(id) is some(job)
    and job.worker is not none
    and contradicts(job.answer, output)
  claim if (old self).is_dispatched() and succeeds { @is_dispatched() }
  claim same_transcripts_but(old self, self, id)
  claim (old @jobs).get(id) is some(before)
    and @transcript_of(id) is some(after)
    and follows_output(before.answer, after, output)

  prove @pause_of(id) is none  // It has a worker.
  edit job = @jobs.at_to_edit(id)
  job.dissenters.clear()
  if job.answer.discard_unmatched() {
    kept = job.answer.transcript.page_count()
    tx.log_after_commit("job {Int(id)} discarded the pages after {kept}")
    verdict = job.offer(output)
    prove verdict is :accepted  // So no claim rests on this panic.
    if verdict is not :accepted { panic("nothing is left to differ from") }
    prove same_jobs_but(old self, self, id) and @pause_of(id) is none  // This steadies the proof.
    return
  }

  // Not one page matched, so nothing says that the point itself is sound.
  job.answer.distrust_point()
  prove is_left_alone((old @jobs).at(id).answer.transcript, job.answer.transcript)
  @stop_worker(edit tx, id)
  prove same_transcripts_but(old self, self, none) and same_pauses_but(old self, self, none)
  @dispatch(edit tx)
}

fn Relay.enforce_quotas(edit self, edit tx: Tx, id: JobId, has_room: Bool) {
  claim identical(@jobs.get(id)?.losses, (old @jobs).get(id)?.losses)
  claim identical(self, old self) or @transcript_of(id)?.ending is some(:failed(_))
  claim if (old self).is_dispatched() { @is_dispatched() }
  claim same_jobs_but(old self, self, id)

  // It only ever fails an answer, and only one that's unfinished and too large for the room.
  claim (old self).transcript_of(id) is some(before)
    and @transcript_of(id) is some(after)
    and is_left_alone(before, after)
    and after.ending == (before.ending else quota_failure(before, old @quotas, has_room))

  transcript = @jobs.at(id).answer.transcript
  if transcript.ending is not none { return }
  if transcript.byte_count() > @quotas.answer_bytes
      or transcript.page_count() > @quotas.answer_pages {
    @fail_answer(edit tx, id, :too_large)
  } else if not has_room {
    @fail_answer(edit tx, id, :relay_full)
  }
}

// Ends an unfinished answer, and stops its worker.
fn Relay.fail_answer(edit self, edit tx: Tx, id: JobId, failure: Failure) {
  claim identical(@jobs.get(id)?.losses, (old @jobs).get(id)?.losses)
  claim if (old self).is_dispatched() { @is_dispatched() }
  claim same_jobs_but(old self, self, id)
  claim (old self).transcript_of(id) is some(before)
    and @transcript_of(id) is some(after)
    and is_left_alone(before, after)
    and after.ending == some(:failed(failure))

  tx.log_after_commit("job {Int(id)} failed: {failure.word}")
  @jobs.at_to_edit(id).answer.give_up(failure)
  @stop_worker(edit tx, id)
}
