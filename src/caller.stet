// Handles one caller's connection: it reads the question, and streams the answer back.
import shared_state
import tasks
import server/config
import server/listener
import ./bookmark { AnswerKey, Bookmark }
import ./relay { Relay, Seat, Shared }
import ./room
import ./session { Refusal }
import ./wire { Question }

// How long a connection that has lost its answer has to finish the message that it's sending.
const grace = 1s

// However the connection ends, this is dropped, which frees the job and its worker unless it's
// kept.
unique type OpenJob { seat: Seat } cleanup leave(seat)

fn leave(seat: Seat) {
  shared_state.change(Shared, (state, tx) => state.leave(edit tx, seat))
  if shared_state.read(Shared, state => state.is_spare(seat.job)) { room.trim() }
}

pub fn handle_connection(edit connection: listener.Connection, tokens: config.Tokens) {
  // Nothing else takes a job's notices, or writes to its caller.
  claim never uses Relay.take_notice except [pass_on_notice]
  claim never uses wire.send_notice except [pass_on_notice]
  claim never uses Net.write except [
    session.sign_in,
    session.refuse,
    wire.read_request,
    wire.send_kept,
    wire.send_forgotten,
    wire.send_notice,
    listener.Connection.flush,
    listener.Connection.wait_for_input_or,
  ]

  serve(edit connection, tokens) catch Refusal(refusal) { session.refuse(edit connection, refusal) }
}

fn serve(edit connection: listener.Connection, tokens: config.Tokens) {
  // A caller asks the question that it sent, and is only ever told about the job that that made,
  // or the one that it rejoined.
  claim before Relay.ask(_, _, _, question, key) {
    last wire.read_request returned sent
      and sent == if key is none { :ask(question) } else { :keep(question) }
  }

  claim before Relay.ask(_, _, caller, question, _) {
    session.sign_in returned caller and room.can_keep(question.input.value.size) returned true
  }

  claim before pass_on_notice(_, seat) {
    (Relay.ask returned seat.job and seat.rejoins == 0) or Relay.rejoin returned seat
  }

  // It rejoins or forgets in its own name, with the bookmark that it sent.
  claim before Relay.rejoin(_, _, caller, mark) {
    session.sign_in returned caller
      and last wire.read_request returned sent
      and sent == :rejoin(mark)
  }

  claim before Relay.forget(_, _, caller, mark) {
    session.sign_in returned caller
      and last wire.read_request returned sent
      and sent == :forget(mark)
  }

  // `kept` comes before any notice, and stands for the copy that the notices will go on from.
  claim before wire.send_kept(_, mark) {
    pass_on_notice never called
      and (Relay.rejoin(_, _, _, mark) returned _
        or (Relay.ask(_, _, _, _, some(mark.key)) returned _
          and mark == Bookmark { key: mark.key }))
  }

  // It goes on until the answer has ended, and sends nothing more after a write has failed.
  claim before pass_on_notice(_, _) {
    pass_on_notice never failed and pass_on_notice never returned true
  }

  claim if succeeds { pass_on_notice returned true or Relay.forget returned _ }

  name = session.sign_in(edit connection, tokens)
  _share = room.share_for_connection()
  match wire.read_request(edit connection) {
    :ask(question) => {
      job = ask(name, question, none)
      stream(edit connection, job.seat)
    }
    :keep(question) => {
      key = bookmark.new_key()
      job = ask(name, question, key)
      stream_kept(edit connection, job.seat, Bookmark { key })
    }
    :rejoin(mark) => {
      job = OpenJob {
        seat: shared_state.change(Shared, (state, tx) => state.rejoin(edit tx, name, mark)),
      }

      stream_kept(edit connection, job.seat, mark)
    }
    :forget(mark) => {
      shared_state.change(Shared, (state, tx) => state.forget(edit tx, name, mark))
      wire.send_forgotten(edit connection)
    }
  }
}

fn ask(name: Str, question: Question, key: AnswerKey?) -> OpenJob {
  if not room.admit_input(question.input.value.size) { fail listener.EndReason.full }
  id = shared_state.change(Shared, (state, tx) => state.ask(edit tx, name, question, key))
  OpenJob { seat: Seat { job: id } }
}

// A connection that's between messages sees for itself that it has lost its answer. One that's
// stuck in a write doesn't, so that write is canceled, and the listener then resets the connection.
fn stream_kept(edit connection: listener.Connection, seat: Seat, mark: Bookmark) {
  // The ending only counts as sent once all of it has been written.
  claim before Relay.note_ending_sent(_, noted) {
    noted == seat
      and pass_on_notice(_, seat) returned true
      and last listener.Connection.flush returned _
  }

  wire.send_kept(edit connection, mark)
  tasks.cancel_when(
    () => {
      stream(edit connection, seat)
      connection.flush()
    },
    () => {
      _ = relay.notify_seats(seat.job).wait_until(
        forever,
        () => shared_state.read(Shared, state => state.dismissal(seat) is not none),
      )
      _ = tasks.sleep(grace)
    },
  )

  shared_state.change(Shared, (state, _) => state.note_ending_sent(seat))
}

// Passes on the job's notices until the answer has ended.
fn stream(edit connection: listener.Connection, seat: Seat) {
  loop {
    connection.mark_idle()
    woken_by = connection.wait_for_input_or(
      relay.notify_caller(seat.job),
      forever,
      () => shared_state.read(Shared, state => state.has_news(seat)),
    )
    if woken_by is :input { fail Refusal.bad_message }

    if pass_on_notice(edit connection, seat) { return }
  }
}

// Sends the job's next notice, and returns whether that was its last.
fn pass_on_notice(edit connection: listener.Connection, seat: Seat) -> Bool {
  // The notice that's taken is this job's, and is the one that's sent, with its own bookmark.
  claim shared_state.change.calls.size == 1
  claim before Relay.take_notice(_, taker) { taker == seat }
  claim before wire.send_notice(_, notice, mark) {
    last Relay.take_notice returned taken
      and taken == (notice, mark)
      and wire.send_notice never called
  }

  claim if succeeds {
    last Relay.take_notice returned taken
      and (taken is none or wire.send_notice returned _)
      and result == (taken is some((:done(_) | :failed(_), _)))
  }

  (notice, mark) =
    shared_state.change(Shared, (state, _) => state.take_notice(seat)) else return false
  wire.send_notice(edit connection, notice, mark)
  notice is :done(_) | :failed(_)
}
