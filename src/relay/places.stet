// An owner's quota of questions, and making a place for a new one among them.
part of relay

fn Relay.job_count(self, caller: Str) -> Int {
  claim result >= @owned_count(caller)

  ids = @jobs.keys_where((_, job) => job.caller == caller)
  prove every id: JobId { ids.has(id) == (@owners.get(id) == caller) }
  proof pigeonhole(
    @owners.entry_list().filter(entry => entry.value == caller),
    entry => entry.key,
    ids,
  )
  ids.size
}

// Forgets the caller's spare answer that has been unattended longest, and fails if it has none.
fn Relay.make_place(edit self, edit tx: Tx, caller: Str) {
  claim if (old self).is_dispatched() { @is_dispatched() }
  claim @backlog.byte_count <= old @backlog.byte_count
  claim if succeeds { @owned_count(caller) == (old self).owned_count(caller) - 1 }
  claim if (old self).has_no_spare_of(caller) {
    fails :too_many_questions and identical(self, old self)
  } else {
    succeeds and any id: JobId {
      (old self).is_first_spare_of(caller, id)
        and not @jobs.has(id)
        and same_jobs_but(old self, self, id)
    }
  }

  id = @first_spare_of(caller) else fail Refusal.too_many_questions
  tx.log_after_commit("job {Int(id)} was forgotten to make a place")
  @remove_job(edit tx, id)
}

fn Relay.first_spare_of(self, caller: Str) -> JobId? {
  claim if result is some(id) { @is_first_spare_of(caller, id) } else { @has_no_spare_of(caller) }

  ids = @jobs.keys_where((_, job) => job.caller == caller and job.is_spare())
  prove every id: JobId { ids.has(id) == (@spare_since(caller, id) is not none) }
  ids.min_by(id => @jobs.at(id).left_at())
}
