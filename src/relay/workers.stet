// Workers coming and going, and the orders that wait for their connections.
part of relay

type Activity = unready | ready(Skill) | working(JobId)

type Worker {
  activity: Activity = :unready,
  run: Int = 0,  // the number of its latest run
  orders: List<Order> = [],

  // For proofs: what it last said it was ready for, and the last order that its connection took.
  skill: ProofOnly<Skill?> = proof_only(none),
  last_taken: ProofOnly<Order?> = proof_only(none),
}
  claim if @activity is :ready(skill) { @skill == skill }
  claim @run >= if @activity is :working(_) { 1 } else { 0 }

pub fn Relay.add_worker(edit self) -> WorkerId {
  claim not (old @workers).has(result) and @workers.has(result)

  @last_id += 1
  id = WorkerId(@last_id)
  @workers.put(id, Worker {})
  id
}

pub fn Relay.is_working(self, id: WorkerId) -> Bool { @workers.at(id).activity is :working(_) }

pub fn Relay.has_orders(self, id: WorkerId) -> Bool { not @workers.at(id).orders.is_empty() }

pub fn Relay.take_orders(edit self, id: WorkerId) -> List<Order> {
  claim (old @workers).get(id)?.orders == result
  claim @workers.get(id) is some(worker) and worker.orders.is_empty()
  claim same_workers_but(old self, self, id)

  edit worker = @workers.at_to_edit(id)
  worker.last_taken = proof_only(worker.last_order())
  replace(edit worker.orders, [])
}

// Forgets a worker whose connection has ended, and finds another for its job. It's safe to repeat.
// If it timed out, `silent_since` is when it was last heard from.
pub fn Relay.remove_worker(
  edit self,
  edit tx: Tx,
  id: WorkerId,
  silent_since: MonotonicTime? = none,
) {
  claim not @workers.has(id)

  // Its job has a compatible worker again, unless it's paused, none is left free or the relay has
  // given up.
  claim if (old self).job_of(id) is some(job_id) {
    @is_served(job_id) or @pause_of(job_id) is not none
  }

  claim same_pauses_but(old self, self, (old self).job_of(id))

  // If the job goes on, only every third loss in a row costs it a point. Only the tenth fails it,
  // and each but the first pauses it.
  claim if (old self).job_of(id) is some(job_id) {
    (old @jobs).get(job_id) is some(before)
      and @jobs.get(job_id) is some(job)
      and bears_a_loss(before, job)
  }

  if @workers.get(id)?.activity is some(:working(job_id)) {
    tx.log_after_commit("job {Int(job_id)} lost worker {Int(id)}")
    _ = @release_worker(job_id)
    now = Clock.monotonic()
    @jobs.at_to_edit(job_id).bear_loss(silent_since else now, now)

    // Saying this before the dispatch keeps the proof short.
    prove same_transcripts_but(old self, self, job_id)
      and is_left_alone(
        (old @jobs).at(job_id).answer.transcript,
        @jobs.at(job_id).answer.transcript,
      )
    tx.wake_all(notify_caller(job_id))
    @dispatch(edit tx)
    prove @is_served(job_id) or @pause_of(job_id) is not none  // This steadies the proof.
  }

  @workers.remove(id)
}
