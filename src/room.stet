// Makes room in memory by forgetting finished answers, so that they don't crowd out new ones.
import runtime
import shared_state
import server/config
import ./relay { Relay, Shared }
import ./session

// The memory that connections, and the bodies that are arriving on them, may come to need. The
// listener holds up or turns away their clients if it isn't there.
pub shared port Demand = Tally { add, total }

pub type Tally { bytes: Int = 0 }

pub fn Tally.new() -> Tally { Tally {} }
fn Tally.add(edit self, bytes: Int) { @bytes += bytes }
fn Tally.total(self) -> Int { @bytes }

// Counts toward the demand until it's dropped.
pub unique type Share { bytes: Int } cleanup Demand.add(-bytes)

pub fn share_for_connection() -> Share { take_share(session.options.memory_per_connection) }

// While the listener waits for a body, it counts the connection's own memory as part of that body,
// so the connection needs three times its usual share.
pub fn share_for_wait() -> Share { take_share(2 * session.options.memory_per_connection) }

pub fn share_for_body(size: Size) -> Share { take_share(session.room_per_byte * size) }

fn take_share(bytes: Int) -> Share {
  Demand.add(bytes)
  share = Share { bytes }
  meet_demand()
  share
}

fn meet_demand() {
  // Answers always leave this much free, so a little demand costs no finished answer.
  if runtime.read(:memory_limit) is some(limit) and Demand.total() > limit / 32 { make_for(0) }
}

// Call this when an answer has become spare. It leaves room for work that hasn't arrived yet, and
// for any that was held up by that answer.
pub fn trim() {
  claim before Relay.forget_spare(_, _, id) {
    (last Relay.surplus_jobs returned ids and ids.has(id)) or last is_ample_for(0) returned false
  }

  for id in shared_state.read(Shared, state => state.surplus_jobs()) {
    shared_state.change(Shared, (state, tx) => state.forget_spare(edit tx, id))
  }

  meet_demand()
}

// Returns whether there's room for a body of this size, and for the whole demand besides.
pub fn is_ample_for(body_size: Size) -> Bool {
  config.has_memory_for_growth(session.room_per_byte * body_size + Demand.total())
}

// Forgets spare answers until the room is ample for a body of this size, and returns whether
// there's room for that body at least. Only the runtime knows how much each one frees, so it's
// asked after each.
pub fn make_for(body_size: Size) -> ignorable Bool {
  claim last session.has_room_for(body_size) returned result
  claim before Relay.forget_spare(_, _, _) { last is_ample_for(body_size) returned false }

  if not is_ample_for(body_size) {
    for id in shared_state.read(Shared, state => state.spare_jobs()) {
      shared_state.change(Shared, (state, tx) => state.forget_spare(edit tx, id))
      if is_ample_for(body_size) { break }
    }
  }

  session.has_room_for(body_size)
}
