// Spare answers, which have been sent their ending and have no connection. This says which of them
// may go to free memory, and in what order. room.stet says when.
part of relay

// Returns the jobs that may be forgotten to make room, longest unattended first.
pub fn Relay.spare_jobs(self) -> List<JobId> {
  ids = @jobs.keys_where((_, job) => job.is_spare())
  ids.sorted_by(id => @jobs.at(id).left_at())
}

pub fn Relay.is_spare(self, id: JobId) -> Bool { @jobs.get(id)?.is_spare() else false }

// Returns the spare jobs that may go before their room is needed, longest unattended first.
pub fn Relay.surplus_jobs(self) -> List<JobId> {
  // There are usually none, and then nothing has to be sorted.
  var total = 0
  @jobs.each((_, job) => if job.is_spare() { total += job.byte_count() })
  if total <= @quotas.spare_bytes { return [] }

  var ids = @spare_jobs()
  ids.truncate(surplus_count(ids.map(id => @jobs.at(id).byte_count()), @quotas.spare_bytes))
  ids
}

// Returns how many of the first can go, and still leave more than the quota.
fn surplus_count(sizes: [Int], quota: Int) -> Size {
  claim result <= sizes.size and every count in 1..=result { sizes[count..].sum() > quota }
  claim result == sizes.size or sizes[result + 1..].sum() <= quota

  var left = sizes.sum()
  for at, size in sizes {
    invariant left == sizes[at..].sum() and every count in 1..=at { sizes[count..].sum() > quota }

    left -= size
    if left <= quota { return at }
  }

  sizes.size
}

pub fn Relay.forget_spare(edit self, edit tx: Tx, id: JobId) {
  // An answer is never forgotten for room while it has a connection, or before its ending is sent.
  claim same_jobs_but(old self, self, id)
  claim if (old self).custody_of(id) is some(before)
      and before.is_ending_sent
      and before.unattended_since is not none {
    not @jobs.has(id)
  } else {
    identical(self, old self)
  }

  if not @is_spare(id) { return }
  tx.log_after_commit("job {Int(id)} was forgotten to make room")
  @remove_job(edit tx, id)
}
