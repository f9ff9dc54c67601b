// All that the relay decides about memory: when finished books are forgotten, and when a body is
// skipped or refused. Those books are the spare answers of relay/spare.stet, which puts them in
// order.
//
// Books are forgotten before a large body is read, before any body is kept, when the demand of the
// connections grows, and when a book is finished. A body is only turned down after that. An input
// is then refused, a page or a point that can't be read is skipped, and one that can't be kept
// fails its answer.
import runtime
import shared_state
import server/config
import ./relay { Quotas, Relay, Shared, WorkerId }
import ./session
import ./wire { WorkerMessage }

// The listener reads this much without asking for memory.
pub const max_small_body_size = 64 << 10

// A body takes its size once to keep it, and twice to read it or the next one like it.
const room_per_byte = 3

// A question is refused if it would take those that are waiting past a quarter of the memory, and
// `trim` brings the finished books down to a quarter.
pub fn quotas() -> Quotas {
  limit = runtime.read(:memory_limit) else return Quotas {}
  Quotas { backlog_bytes: limit / 4, spare_bytes: limit / 4 }
}

// Three questions about a body, each of which takes more free memory than the one before

// If not, the listener would end the connection that it came on.
fn can_read(body_size: Size) -> Bool { config.has_memory_for_growth(2 * body_size) }

// Returns whether the process can keep it, and still read the next one like it.
fn can_keep(body_size: Size) -> Bool {
  claim any config.has_memory_for_growth(bytes) returned has_room {
    bytes >= 3 * body_size and has_room == result
  }

  config.has_memory_for_growth(room_per_byte * body_size)
}

// Returns whether keeping it would leave too little for the demand, so that books have to go.
fn is_crowded(body_size: Size) -> Bool {
  not config.has_memory_for_growth(room_per_byte * body_size + Demand.total())
}

// Inputs

// Call this when an input's line has arrived. If there's still no room to read it, the listener
// holds up its caller, or turns it away.
pub fn prepare_for_input(size: Size) {
  if size > max_small_body_size { forget_while_crowded(size) }
}

// Call this when the input has been read. The question is refused if this returns false.
pub fn admit_input(size: Size) -> Bool {
  claim last can_keep(size) returned result

  forget_while_crowded(size)
  can_keep(size)
}

// Pages and restart points

// Call this when the line of one has arrived. Its body is skipped if this returns false, so that a
// worker that has done nothing wrong keeps its connection.
pub fn prepare_for_output(worker: WorkerId, size: Size) -> Bool {
  claim result or last can_read(size) returned false

  // A body for a worker that's on an answer is only skipped once room has been made for it.
  claim before can_read(_) {
    last Relay.is_working(_, worker) returned false or forget_while_crowded(size) returned _
  }

  if size <= max_small_body_size { return true }
  if shared_state.read(Shared, state => state.is_working(worker)) { forget_while_crowded(size) }
  can_read(size)
}

// Call this when a worker's message has been read. If it returns false, an answer that the message
// leaves unfinished fails. No book goes for a message that couldn't fail one.
pub fn admit_message(worker: WorkerId, message: WorkerMessage) -> Bool {
  claim last can_keep(message.body_size()) returned result

  size = message.body_size()
  if is_crowded(size) and shared_state.read(Shared, state => state.needs_room(worker, message)) {
    forget_while_crowded(size)
  }

  can_keep(size)
}

// The demand

// The memory that connections, and the bodies that are arriving on them, may come to need. The
// listener holds up or turns away their clients if it isn't there.
pub shared port Demand = Tally { add, total }

pub type Tally { bytes: Int = 0 }

pub fn Tally.new() -> Tally { Tally {} }
fn Tally.add(edit self, bytes: Int) { @bytes += bytes }
fn Tally.total(self) -> Int { @bytes }

// Counts toward the demand until it's dropped.
pub unique type Share { bytes: Int } cleanup Demand.add(-bytes)

pub fn share_for_connection() -> Share { take_share(session.options.memory_per_connection) }

// While the listener waits for a body, it counts the connection's own memory as part of that body,
// so the connection needs three times its usual share.
pub fn share_for_wait() -> Share { take_share(2 * session.options.memory_per_connection) }

pub fn share_for_body(size: Size) -> Share { take_share(room_per_byte * size) }

fn take_share(bytes: Int) -> Share {
  Demand.add(bytes)
  share = Share { bytes }
  meet_demand()
  share
}

// Answers stop growing at 70% of the limit, and the listener only turns clients away at 75%. A
// demand of a 32nd, which is about 3%, fits in that gap with some to spare, so it costs no book.
fn free_demand(limit: Int) -> Int { limit / 32 }

fn meet_demand() {
  limit = runtime.read(:memory_limit) else return
  if Demand.total() > free_demand(limit) { forget_while_crowded() }
}

// Forgetting finished books

// Call this when an answer has become spare. It leaves room for work that hasn't arrived yet, and
// for any that was held up by that answer.
pub fn trim() {
  claim before Relay.forget_spare(_, _, id) {
    (last Relay.surplus_jobs returned ids and ids.has(id)) or last is_crowded(0) returned true
  }

  for id in shared_state.read(Shared, state => state.surplus_jobs()) {
    shared_state.change(Shared, (state, tx) => state.forget_spare(edit tx, id))
  }

  meet_demand()
}

// Forgets books until there's room for the demand, and for any body besides. Only the runtime knows
// how much each one frees, so it's asked after each.
fn forget_while_crowded(body_size: Size = 0) {
  claim before Relay.forget_spare(_, _, _) { last is_crowded(body_size) returned true }

  if not is_crowded(body_size) { return }
  for id in shared_state.read(Shared, state => state.spare_jobs()) {
    shared_state.change(Shared, (state, tx) => state.forget_spare(edit tx, id))
    if not is_crowded(body_size) { return }
  }
}
