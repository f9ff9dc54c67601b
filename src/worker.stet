// Handles one worker's connection: it passes on the relay's orders and the worker's messages.
import shared_state
import tasks
import server/config
import server/listener
import ./relay { Relay, Shared, WorkerId }
import ./room
import ./session { Refusal }
import ./wire { Order, WorkerMessage }

// Only the worker's own messages restart its time. Sending it an order just pauses that.
type Silence { since: MonotonicTime, time_left: Duration }

fn Silence.new(time_left: Duration) -> Silence { Silence { since: Clock.monotonic(), time_left } }

// However the connection ends, this is dropped, which is how the relay learns of a worker's death.
unique type OnlineWorker { id: WorkerId } cleanup remove_worker(id)

fn remove_worker(id: WorkerId) {
  shared_state.change(Shared, (state, tx) => state.remove_worker(edit tx, id))
}

fn remove_silent_worker(id: WorkerId, silent_since: MonotonicTime) {
  shared_state.change(Shared, (state, tx) => state.remove_worker(edit tx, id, silent_since))
}

pub fn handle_connection(edit connection: listener.Connection, tokens: config.Tokens) {
  // Nothing else takes a worker's orders, writes to it, or speaks for it.
  claim never uses Relay.take_orders except [pass_on_orders]
  claim never uses wire.send_order except [pass_on_orders]
  claim never uses Net.write except [
    session.sign_in,
    session.refuse,
    wire.read_worker_message,
    wire.send_order,
    listener.Connection.flush,
    listener.Connection.wait_for,
    listener.Connection.wait_for_input_or,
  ]
  claim never uses Relay.hear except [pass_on_message]
  claim never uses Relay.miss_output except [pass_on_message]

  serve(edit connection, tokens) catch Refusal(refusal) { session.refuse(edit connection, refusal) }
}

fn serve(edit connection: listener.Connection, tokens: config.Tokens) {
  claim before Relay.add_worker(_) { session.sign_in returned _ }

  // A connection only ever acts as the worker that it added.
  claim before pass_on_orders(_, id, _) { Relay.add_worker returned id }
  claim before pass_on_message(_, id, _) { Relay.add_worker returned id }
  claim before remove_silent_worker(id, _) { Relay.add_worker returned id }

  _ = session.sign_in(edit connection, tokens)
  _share = room.share_for_connection()
  worker = OnlineWorker { id: shared_state.change(Shared, (state, _) => state.add_worker()) }

  var silence = Silence(connection.idle_timeout)
  talk(edit connection, worker.id, edit silence) catch listener.EndReason(reason) {
    // A read that times out ends as :idle, and a write as :aborted. Either way, the worker may have
    // been dead for all that time.
    if reason is :idle | :aborted and Clock.monotonic() - silence.since >= connection.idle_timeout {
      remove_silent_worker(worker.id, silence.since)
    }

    fail reason
  }
}

// Goes on until the connection fails.
fn talk(edit connection: listener.Connection, id: WorkerId, edit silence: Silence) {
  loop {
    pass_on_orders(edit connection, id, edit silence)
    connection.mark_idle()
    waiting_since = Clock.monotonic()
    woken_by = connection.wait_for_input_or(
      relay.notify_worker(id),
      silence.time_left,
      () => shared_state.read(Shared, state => state.has_orders(id)),
    )
    match woken_by {
      :condition_met =>
        silence.time_left = max(silence.time_left - (Clock.monotonic() - waiting_since), 0s)
      :timed_out => fail listener.EndReason.idle
      :input => pass_on_message(edit connection, id, edit silence)
    }
  }
}

// Messages

// Call this once the worker has begun to speak.
fn pass_on_message(edit connection: listener.Connection, id: WorkerId, edit silence: Silence) {
  // The relay hears just what was read, from this worker, and is told whether there's room for it.
  claim never uses Relay.hear except [tell_relay]
  claim tell_relay.calls.size <= 1
  claim before Relay.hear(_, _, worker, message, has_room) {
    worker == id
      and last wire.read_worker_message returned sent
      and sent == message
      and last room.can_keep(message.body_size()) returned has_room
  }

  claim if succeeds { Relay.hear returned _ or Relay.miss_output returned _ }

  // Its answer only fails unheard if its body had to be skipped.
  claim before Relay.miss_output(_, _, worker, _) {
    worker == id and wire.read_worker_message failed _ and last room.can_read returned false
  }

  silence = Silence(connection.idle_timeout)
  message = wire.read_worker_message(edit connection, id) catch wire.Skipped(skipped) {
    return shared_state.change(Shared, (state, tx) => state.miss_output(edit tx, id, skipped.run))
  }

  tell_relay(id, message, room.admit_message(id, message))
}

// `shared_state.change` may run its closure again, so a claim can't count calls of `Relay.hear` to
// say that a message is heard once. It counts calls of this, which makes just one change.
fn tell_relay(id: WorkerId, message: WorkerMessage, has_room: Bool) {
  claim shared_state.change.calls.size == 1
  claim if succeeds { Relay.hear returned _ }

  shared_state.change(Shared, (state, tx) => state.hear(edit tx, id, message, has_room))
}

// Orders

fn pass_on_orders(edit connection: listener.Connection, id: WorkerId, edit silence: Silence) {
  // The orders that are taken are this worker's, and each is sent once and in turn.
  claim never uses Relay.take_orders except [take_orders]
  claim take_orders.calls.size == 1
  claim before Relay.take_orders(_, worker) { worker == id }
  claim before wire.send_order(_, order, _) {
    last Relay.take_orders returned taken and taken.get(wire.send_order.calls.size) == order
  }

  claim if succeeds {
    last Relay.take_orders returned taken and wire.send_order.calls.size == taken.size
  }

  for order in take_orders(id) { deliver(edit connection, id, order, edit silence) }
}

// Like `tell_relay`, this is here so that a claim can count its calls.
fn take_orders(id: WorkerId) -> List<Order> {
  claim shared_state.change.calls.size == 1

  shared_state.change(Shared, (state, _) => state.take_orders(id))
}

// Tells the task that listens when the one that writes has sent all of its order.
shared port Delivery = Progress { finish, is_finished }

type Progress { is_done: Bool = false }

fn Progress.finish(edit self) { @is_done = true }
fn Progress.is_finished(self) -> Bool { @is_done }

// Sends an order, and hears the worker meanwhile, since it may read no more of that order until its
// own messages have been taken.
fn deliver(
  edit connection: listener.Connection,
  id: WorkerId,
  order: Order,
  edit silence: Silence,
) {
  (socket, patience) = (connection.socket, connection.idle_timeout)
  notify = relay.notify_worker(id)
  connection.flush()
  with Delivery = Progress {} {
    _ = tasks.all(
      () => listen_until_delivered(edit connection, id, edit silence) catch why {
        // Any goodbye has to come after the order.
        _ = notify.wait_until(forever, () => Delivery.is_finished())
        fail why
      },
      () => {
        wire.send_order(socket, order, patience)
        Delivery.finish()
        notify.wake_all()
      },
    )
  }
}

fn listen_until_delivered(
  edit connection: listener.Connection,
  id: WorkerId,
  edit silence: Silence,
) {
  notify = relay.notify_worker(id)
  poll_for_first_message(edit connection, notify)
  while not Delivery.is_finished()
      and connection.wait_for_input_or(notify, forever, () => Delivery.is_finished()) is :input {
    pass_on_message(edit connection, id, edit silence)
  }
}

// Waits until the worker speaks, it closes or the order has gone. Until it speaks, the listener
// counts it as idle, so a shutdown would end `wait_for_input_or` and break off the order. A
// shutdown doesn't end `wait_for`, but nor does input, which it only puts in the buffer. So this
// has to keep looking.
fn poll_for_first_message(edit connection: listener.Connection, notify: tasks.Notify) {
  while connection.buffered_size() == 0 {
    woken_by = connection.wait_for(notify, 100ms, () => Delivery.is_finished())
    if woken_by is not :timed_out { return }
  }
}
