// A question from when it's asked until it's removed, and the notices that its connection takes.
part of relay

// One connection's hold on a job. It's lost when another connection rejoins.
pub data Seat { job: JobId, rejoins: Int = 0 }

// With a key, the answer is kept.
pub fn Relay.ask(
  edit self,
  edit tx: Tx,
  caller: Str,
  question: Question,
  key: AnswerKey? = none,
) -> JobId {
  spec is_full = (old self).job_count(caller) >= old @quotas.jobs_per_caller

  // A question is only refused if its owner has no place and none can be made, or if it would have
  // to wait and doesn't fit.
  claim if is_full and (old self).has_no_spare_of(caller) {
    fails :too_many_questions
  } else {
    succeeds
      or (fails :relay_full
        and old @backlog.byte_count + question.input.value.size > @quotas.backlog_bytes
        and (if (old self).backlog_fits() { @has_no_worker_of(question.kind) }))
  }

  claim if succeeds {
    not (old @jobs).has(result) and @jobs.get(result)?.question == question
  }

  claim if succeeds { @custody_of(result) == Custody { caller, key } }

  // If its owner is full, it takes the place of just one answer. Otherwise it costs none.
  claim if succeeds {
    if is_full {
      any gone: JobId {
        (old self).is_first_spare_of(caller, gone) and takes_place_of(old self, self, result, gone)
      }
    } else {
      same_custody_but(old self, self, result)
    }
  }

  // Nobody else loses an answer, and nor does its owner lose one that it's reading or has yet to.
  claim every id: JobId {
    if (old @jobs).get(id) is some(job) and not @jobs.has(id) {
      job.caller == caller and job.is_ending_sent and job.unattended_since is not none
    }
  }

  if @job_count(caller) >= @quotas.jobs_per_caller { @make_place(edit tx, caller) }
  spec placed = self
  @last_id += 1
  id = JobId(@last_id)
  @jobs.put(id, Job { caller, question, key, waiting_since: Clock.monotonic() })
  @owners = proof_only(@owners.with_entry(id, caller))
  @backlog.add(id, question.input.value.size)
  @dispatch(edit tx)

  prove same_custody_but(placed, self, id)
  prove if (old self).backlog_fits() and not @backlog_fits() {
    @unbegun_size(id) is not none and @is_waiting(id)
  }

  // Only now is it known whether a free worker began it. Failing drops the whole change, so an
  // answer that made a place for it is kept after all.
  if @backlog.byte_count > @quotas.backlog_bytes { fail Refusal.relay_full }
  id
}

// Why a connection no longer has its answer, if it doesn't.
pub fn Relay.dismissal(self, seat: Seat) -> Refusal? {
  job = @jobs.get(seat.job) else return :forgotten
  if job.rejoins == seat.rejoins { none } else { :replaced }
}

// Returns whether `take_notice` would give a notice or fail.
pub fn Relay.has_news(self, seat: Seat) -> Bool {
  @dismissal(seat) is not none or @jobs.at(seat.job).answer.transcript.has_notice()
}

// Returns the next thing to tell a caller, with a bookmark if the answer is kept.
pub fn Relay.take_notice(edit self, seat: Seat) -> (Notice, Bookmark?)? {
  // The notice comes from this job's transcript, and nothing else has any bearing on it.
  claim if succeeds {
    (old self).transcript_of(seat.job) is some(before)
      and identical((notice_of(result), @transcript_of(seat.job)), told(before))
  }

  claim same_transcripts_but(old self, self, seat.job)

  // Only the answer's latest connection gets one.
  claim succeeds == (old self).is_seated(seat)
  claim if fails { identical(self, old self) }

  // A kept answer's notices each have a bookmark, which stands for the copy that they leave.
  claim if succeeds and result is some((_, mark)) {
    @jobs.get(seat.job) is some(job)
      and mark?.key == job.key
      and (if mark is some(given) {
        job.answer.transcript.copy_at(given.place) == job.answer.transcript.callers_copy
      })
  }

  if @dismissal(seat) is some(reason) { fail reason }
  edit job = @jobs.at_to_edit(seat.job)
  notice = try job.answer.take_notice()
  (notice, job.key.map(key => Bookmark { key, place: job.answer.transcript.callers_place() }))
}

// Deals with the end of a caller's connection. It's safe to repeat.
pub fn Relay.leave(edit self, edit tx: Tx, seat: Seat) {
  claim same_jobs_but(old self, self, seat.job)

  // The going of a connection that has been replaced has no effect.
  claim (old self).is_seated(seat) or identical(self, old self)

  // Otherwise a kept answer goes on just as it was, with its worker, and any other is canceled.
  claim if (old self).is_seated(seat) and (old @jobs).get(seat.job) is some(before) {
    if before.key is none {
      not @jobs.has(seat.job)
    } else {
      @jobs.get(seat.job) is some(job)
        and job.unattended_since is not none
        and identical(job, Job { ..before, unattended_since: job.unattended_since })
        and same_workers_but(old self, self, none)
    }
  }

  if @dismissal(seat) is not none { return }
  if @jobs.at(seat.job).key is none { return @remove_job(edit tx, seat.job) }
  @jobs.at_to_edit(seat.job).unattended_since = Clock.monotonic()
}

// Cancels a job, and frees all that it held. It's safe to repeat.
fn Relay.remove_job(edit self, edit tx: Tx, id: JobId) {
  claim not @jobs.has(id) and same_jobs_but(old self, self, id)
  claim if (old self).is_dispatched() { @is_dispatched() }
  claim if (old @jobs).get(id)?.caller is some(caller) {
    @owned_count(caller) == (old self).owned_count(caller) - 1
  }

  if not @jobs.has(id) { return }
  @stop_worker(edit tx, id)
  job = @jobs.at(id)
  if not job.is_begun { @backlog.remove(id, job.question.input.value.size) }
  @jobs.remove(id)
  @owners = proof_only(@owners.without(id))
}
