// Which worker gets which job, and when a job that has paused is back in line.
part of relay

// Gives each waiting job a worker if it can, oldest first.
fn Relay.dispatch(edit self, edit tx: Tx) {
  claim @is_dispatched()
  claim every id: JobId {
    if (old self).is_waiting(id) { @is_served(id) }
  }

  claim every id: JobId {
    if @is_waiting(id) { identical(@jobs.get(id), (old @jobs).get(id)) }
  }

  claim keeps_the_line(old self, self)
  claim same_points_and_losses(old self, self)
  claim keeps_offers(old self, self) and frees_shares(old self, self)
  claim same_transcripts_but(old self, self, none)
  claim every id: WorkerId {
    (old self).is_ready(id) or identical(@workers.get(id), (old @workers).get(id))
  }

  line = @waiting_jobs()
  for at, job_id in line {
    invariant every id: JobId {
      if (old self).is_waiting(id) { @is_served(id) or (line[at..].has(id) and @is_waiting(id)) }
    }

    invariant every id: JobId {
      if @is_waiting(id) { identical(@jobs.get(id), (old @jobs).get(id)) }
    }

    invariant every id: WorkerId {
      @offer_of(id) is none or @offer_of(id) == (old self).offer_of(id)
    }

    invariant keeps_the_line(old self, self)
    invariant keeps_offers(old self, self) and frees_shares(old self, self)
    invariant keeps_questions(old self, self) and keeps_run_numbers(old self, self)
    invariant same_transcripts_but(old self, self, none)

    // The older jobs have had their turn.
    prove every id: JobId {
      if Int(id) < Int(job_id) { not line[at..].has(id) }
    }

    @find_worker(edit tx, job_id)
  }
}

// Gives a job the best worker that's free, if it's waiting and there is one.
fn Relay.find_worker(edit self, edit tx: Tx, job_id: JobId) {
  claim if (old self).is_waiting(job_id) { @is_served(job_id) }
  claim every id: JobId {
    if (old self).is_served(id) { @is_served(id) }
  }

  claim same_jobs_but(old self, self, job_id) and frees_shares(old self, self)
  claim if @is_waiting(job_id) { identical(self, old self) }
  claim every id: WorkerId {
    identical(@workers.get(id), (old @workers).get(id))
      or ((old self).is_ready(id)
        and @job_of(id) == job_id
        and @workers.get(id)?.skill == (old self).offer_of(id))
  }

  claim same_points_and_losses(old self, self) and same_transcripts_but(old self, self, none)

  if not @jobs.at(job_id).is_waiting() { return }
  (worker_id, _) = @choose_worker(@jobs.at(job_id)) else return
  spec before = self
  @assign(edit tx, job_id, worker_id)

  // No worker has become free, so a job that had nobody to turn to still hasn't.
  prove every id: WorkerId {
    @offer_of(id) is none or @offer_of(id) == before.offer_of(id)
  }
}

fn Relay.waiting_jobs(self) -> List<JobId> {
  claim every id: JobId {
    if @is_waiting(id) { result.has(id) }
  }

  claim every i in 0..result.size {
    every j in 0..i { Int(result[j]) <= Int(result[i]) }
  }

  ids = @jobs.keys_where((_, job) => job.is_waiting())
  prove every id: JobId {
    if @is_waiting(id) { ids.has(id) }
  }

  ids.sorted_by(id => Int(id))
}

// Returns the ready worker that suits the job best. Of several, it's the oldest or the newest.
fn Relay.choose_worker(self, job: Job) -> (WorkerId, Fit)? {
  claim if result is some((id, _)) { @offer_of(id)?.kind == job.question.kind }

  // If a compatible worker is free, a compatible one is chosen.
  claim every free: WorkerId {
    if is_compatible(@offer_of(free), job) {
      result is some((id, _)) and is_compatible(@offer_of(id), job)
    }
  }

  now = Clock.monotonic()
  var candidates = List<(WorkerId, Fit)>()
  @workers.each((id, worker) => {
    invariant every candidate in candidates {
      @offer_of(candidate.0) is some(skill) and job.fit(candidate.0, skill, now) == candidate.1
    }

    if worker.activity is :ready(skill) and job.fit(id, skill, now) is some(fit) {
      candidates.push((id, fit))
    }
  })

  prove every id: WorkerId {
    if @offer_of(id) is some(skill) and job.fit(id, skill, now) is some(fit) {
      candidates.has((id, fit))
    }
  }

  direction = if job.losses.prefers_newest() { -1 } else { 1 }
  candidates.min_by(((id, fit)) => (Int(fit), direction * Int(id)))
}

fn Relay.assign(edit self, edit tx: Tx, job_id: JobId, worker_id: WorkerId) {
  proved require @jobs.get(job_id) is some(job) and job.worker is none and @pause_of(job_id) is none
  proved require @offer_of(worker_id)?.kind == @jobs.get(job_id)?.question.kind
  claim (old self).is_ready(worker_id) and @job_of(worker_id) == job_id
  claim @workers.get(worker_id)?.skill == (old self).offer_of(worker_id)
  claim @jobs.get(job_id)?.answer.format == (old @jobs).get(job_id)?.answer.format
  claim same_points_and_losses(old self, self) and frees_shares(old self, self)
  claim identical(@transcript_of(job_id), (old self).transcript_of(job_id))
  claim same_jobs_but(old self, self, job_id) and same_workers_but(old self, self, worker_id)

  edit job = @jobs.at_to_edit(job_id)
  edit worker = @workers.at_to_edit(worker_id)
  :ready(skill) = copy worker.activity else panic("only a ready worker is chosen")
  job.has_waited_out = job.is_out_of_patience(Clock.monotonic())
  if not job.is_begun { @backlog.remove(job_id, job.question.input.value.size) }
  job.is_begun = true
  job.worker = worker_id
  worker.activity = :working(job_id)
  worker.run += 1
  worker.orders.push(match job.answer.begin_run(skill.format) {
    some(point) => :resume(worker.run, job.question.input, point)
    none => :start(worker.run, job.question.input)
  })

  // This pair is sound, and no other has changed.
  prove is_briefed(worker, job)
  prove same_jobs_but(old self, self, job_id) and same_workers_but(old self, self, worker_id)
  prove every id: WorkerId { id == worker_id or @job_of(id) == (old self).job_of(id) }
  tx.wake_all(notify_worker(worker_id))
}

// Takes the job's worker off it, if it has one, and returns that worker.
fn Relay.release_worker(edit self, id: JobId) -> WorkerId? {
  claim (old @jobs).get(id) is some(before)
    and @jobs.get(id) is some(job)
    and result == before.worker
    and identical(job, Job { ..before, worker: none, waiting_since: job.waiting_since })
  claim if result is some(worker_id) {
    (old @workers).get(worker_id) is some(before)
      and identical(@workers.get(worker_id), some(Worker { ..before, activity: :unready }))
  }

  claim same_jobs_but(old self, self, id) and same_workers_but(old self, self, result)

  edit job = @jobs.at_to_edit(id)
  worker_id = try job.worker.take()
  job.waiting_since = Clock.monotonic()
  @workers.at_to_edit(worker_id).activity = :unready
  worker_id
}

// Releases a worker that doesn't know yet that its run is over.
fn Relay.stop_worker(edit self, edit tx: Tx, id: JobId) {
  claim (old @jobs).get(id) is some(before)
    and @jobs.get(id) is some(job)
    and identical(job, Job { ..before, worker: none, waiting_since: job.waiting_since })
    and same_workers_but(old self, self, before.worker)

  // The worker is told which run is over.
  claim if (old @jobs).get(id)?.worker is some(worker_id) {
    (old @workers).get(worker_id) is some(before)
      and @workers.get(worker_id) is some(worker)
      and worker.activity is :unready
      and worker.orders == before.orders + [:stop(before.run)]
  }

  claim same_jobs_but(old self, self, id)

  worker_id = @release_worker(id) else return
  edit worker = @workers.at_to_edit(worker_id)
  worker.orders.push(:stop(worker.run))
  tx.wake_all(notify_worker(worker_id))
}

fn Relay.tick(edit self, edit tx: Tx, now: MonotonicTime) {
  claim @is_dispatched() and same_transcripts_but(old self, self, none)

  // It ends just the pauses whose time is up.
  claim every id: JobId { @pause_of(id) == (old self).pause_after(id, now) }

  // They all end before any gets a worker, so that the oldest is served first.
  due = @jobs_to_resume(now)
  for at, job_id in due {
    invariant every id: JobId {
      @pause_of(id) == if due[..at].has(id) { none } else { (old self).pause_of(id) }
    }

    @end_pause(job_id)
  }

  @dispatch(edit tx)
}

fn Relay.jobs_to_resume(self, now: MonotonicTime) -> List<JobId> {
  claim every id: JobId {
    result.has(id) == (@pause_of(id) is some(end) and end <= now)
  }

  @jobs.keys_where((_, job) => job.losses.paused_until is some(end) and end <= now)
}

fn Relay.end_pause(edit self, id: JobId) {
  claim @pause_of(id) is none and same_pauses_but(old self, self, id)
  claim same_transcripts_but(old self, self, none)

  @jobs.at_to_edit(id).losses.end_pause()
}
