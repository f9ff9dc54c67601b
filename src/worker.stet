// Handles one worker's connection: it passes on the relay's orders and the worker's messages.
import shared_state
import server/config
import server/listener
import ./relay { Shared, WorkerId }
import ./session { Refusal }
import ./wire

// However the connection ends, this is dropped, which is how the relay learns of a worker's death.
unique type OnlineWorker { id: WorkerId } cleanup remove_worker(id)

fn remove_worker(id: WorkerId) {
  shared_state.change(Shared, (state, tx) => state.remove_worker(edit tx, id))
}

pub fn handle_connection(edit connection: listener.Connection, tokens: config.Tokens) {
  serve(edit connection, tokens) catch Refusal(refusal) { session.refuse(edit connection, refusal) }
}

fn serve(edit connection: listener.Connection, tokens: config.Tokens) {
  _ = session.sign_in(edit connection, tokens)
  worker = OnlineWorker { id: shared_state.change(Shared, (state, _) => state.add_worker()) }

  // Only the worker's own messages restart its time. Sending it an order just pauses that.
  var time_left = connection.idle_timeout
  loop {
    for order in shared_state.change(Shared, (state, _) => state.take_orders(worker.id)) {
      wire.send_order(edit connection, order)
    }

    connection.mark_idle()
    waiting_since = Clock.monotonic()
    woken_by = connection.wait_for_input_or(
      relay.notify_worker(worker.id),
      time_left,
      () => shared_state.read(Shared, state => state.has_orders(worker.id)),
    )
    match woken_by {
      :condition_met => time_left = max(time_left - (Clock.monotonic() - waiting_since), 0s)
      :timed_out => fail listener.EndReason.idle
      :input => {
        time_left = connection.idle_timeout
        message = wire.read_worker_message(edit connection)
        has_room = session.has_room_for(message.body_size())
        shared_state.change(
          Shared,
          (state, tx) => state.hear(edit tx, worker.id, message, has_room),
        )
      }
    }
  }
}
