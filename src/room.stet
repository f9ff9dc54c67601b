// Makes room in memory by forgetting finished answers, so that they don't crowd out new ones.
import shared_state
import ./relay { Relay, Shared }
import ./session

// Forgets spare answers until there's room for a body of this size, and returns whether there is.
// Only the runtime knows how much each one frees, so it's asked after each.
pub fn make_for(body_size: Size) -> ignorable Bool {
  claim last session.has_room_for(body_size) returned result
  claim before Relay.forget_spare(_, _, _) { last session.has_room_for(body_size) returned false }

  if session.has_room_for(body_size) { return true }
  for id in shared_state.read(Shared, state => state.spare_jobs()) {
    shared_state.change(Shared, (state, tx) => state.forget_spare(edit tx, id))
    if session.has_room_for(body_size) { return true }
  }

  false
}
