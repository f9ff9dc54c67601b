// Kept answers: rejoining one, and forgetting it when its owner asks or its time has run out.
part of relay

// Gives a kept answer to a new connection, whose caller has the copy that the bookmark stands for.
pub fn Relay.rejoin(edit self, edit tx: Tx, caller: Str, mark: Bookmark) -> Seat {
  // The owner always gets its answer, and nobody else gets or changes anything.
  claim succeeds == any id: JobId { (old self).owns(caller, mark, id) }
  claim if fails { fails :unknown_answer and identical(self, old self) }
  claim if succeeds {
    (old self).owns(caller, mark, result.job) and same_jobs_but(old self, self, result.job)
  }

  // The caller is taken to have the bookmark's copy, and the seat is newer than any other.
  claim if succeeds {
    (old @jobs).get(result.job) is some(before)
      and @jobs.get(result.job) is some(job)
      and identical(job.answer.transcript, rewound(before.answer.transcript, mark.place))
      and job.worker == before.worker
      and result.rejoins == job.rejoins == before.rejoins + 1
      and @custody_of(result.job) == Custody {
        caller,
        key: mark.key,
        rejoins: result.rejoins,
        is_ending_sent: before.is_ending_sent,
      }
  }

  id = @find_kept(caller, mark)
  edit job = @jobs.at_to_edit(id)
  job.answer.rewind(mark.place)
  job.rejoins += 1
  job.unattended_since = none
  wake_seats(edit tx, id)
  Seat { job: id, rejoins: job.rejoins }
}

pub fn Relay.forget(edit self, edit tx: Tx, caller: Str, mark: Bookmark) {
  claim succeeds == any id: JobId { (old self).owns(caller, mark, id) }
  claim if fails { fails :unknown_answer and identical(self, old self) }
  claim if succeeds {
    any id: JobId {
      (old self).owns(caller, mark, id) and not @jobs.has(id) and same_jobs_but(old self, self, id)
    }
  }

  id = @find_kept(caller, mark)
  @remove_job(edit tx, id)
  wake_seats(edit tx, id)
}

// Tells a connection that it has lost its answer, whether it's waiting for a notice or sending one.
fn wake_seats(edit tx: Tx, id: JobId) {
  tx.wake_all(notify_caller(id))
  tx.wake_all(notify_seats(id))
}

fn Relay.find_kept(self, caller: Str, mark: Bookmark) -> JobId {
  claim if succeeds {
    @owns(caller, mark, result)
  } else {
    every id: JobId { not @owns(caller, mark, id) }
  }

  ids = @jobs.keys_where((_, job) => job.is_named_by(caller, mark))
  prove every id: JobId { ids.has(id) == @owns(caller, mark, id) }
  ids.first() else fail Refusal.unknown_answer
}

pub fn Relay.note_ending_sent(edit self, seat: Seat) {
  claim same_custody_but(old self, self, seat.job)
  claim if (old self).is_seated(seat) and (old self).custody_of(seat.job) is some(before) {
    @custody_of(seat.job) == Custody { ..before, is_ending_sent: true }
  } else {
    identical(self, old self)
  }

  if @dismissal(seat) is none { @jobs.at_to_edit(seat.job).is_ending_sent = true }
}

fn Relay.forget_expired(edit self, edit tx: Tx, now: MonotonicTime) {
  // It forgets just the answers that have had no connection for the whole time.
  claim every id: JobId {
    identical(
      @jobs.get(id),
      if (old self).has_expired(id, now) { none } else { (old @jobs).get(id) },
    )
  }

  claim if (old self).is_dispatched() { @is_dispatched() }

  keep_time = @quotas.keep_time
  expired =
    @jobs.keys_where((_, job) => job.unattended_since is some(since) and now - since >= keep_time)
  prove every id: JobId { expired.has(id) == @has_expired(id, now) }
  for at, job_id in expired {
    invariant every id: JobId {
      identical(@jobs.get(id), if expired[..at].has(id) { none } else { (old @jobs).get(id) })
    }

    invariant keeps_questions(old self, self) and keeps_run_numbers(old self, self)

    @remove_job(edit tx, job_id)
  }
}
