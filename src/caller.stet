// Handles one caller's connection: it reads the question, and streams the answer back.
import shared_state
import server/config
import server/listener
import ./relay { JobId, Shared }
import ./session { Refusal }
import ./wire

// However the connection ends, this is dropped, which frees the job and its worker.
unique type OpenJob { id: JobId } cleanup remove_job(id)

fn remove_job(id: JobId) {
  shared_state.change(Shared, (state, tx) => state.remove_job(edit tx, id))
}

pub fn handle_connection(edit connection: listener.Connection, tokens: config.Tokens) {
  serve(edit connection, tokens) catch Refusal(refusal) { session.refuse(edit connection, refusal) }
}

fn serve(edit connection: listener.Connection, tokens: config.Tokens) {
  name = session.sign_in(edit connection, tokens)
  question = wire.read_question(edit connection)
  if not session.has_room_for(question.input.value.size) { fail listener.EndReason.full }
  job = OpenJob {
    id: shared_state.change(Shared, (state, tx) => state.ask(edit tx, name, question)),
  }

  loop {
    connection.mark_idle()
    woken_by = connection.wait_for_input_or(
      relay.notify_caller(job.id),
      forever,
      () => shared_state.read(Shared, state => state.has_notice(job.id)),
    )
    if woken_by is :input { fail Refusal.bad_message }

    notice = shared_state.change(Shared, (state, _) => state.take_notice(job.id)) else continue
    wire.send_notice(edit connection, notice)
    if notice is :done(_) | :failed(_) { return }
  }
}
