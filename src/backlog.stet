// Adds up the inputs of the questions that no worker has begun.
import ./relay { JobId }

pub type Backlog {
  pub readonly byte_count: Int = 0,

  // For proofs: the size of each of those inputs.
  pub readonly sizes: ProofOnly<SpecMap<JobId, Size>> = proof_only(SpecMap<JobId, Size>()),
}
  claim @byte_count == @sizes.entry_list().sum(entry => entry.value)

pub fn Backlog.new() -> Backlog { Backlog {} }

pub fn Backlog.add(edit self, id: JobId, size: Size) {
  proved require not @sizes.has(id)

  @byte_count += size
  @sizes = proof_only(@sizes.with_entry(id, size))
}

pub fn Backlog.remove(edit self, id: JobId, size: Size) {
  proved require @sizes.get(id) == size

  @byte_count -= size
  @sizes = proof_only(@sizes.without(id))
}
