// Handles one caller's connection.
import server/config
import server/listener
import ./session { Refusal }

pub fn handle_connection(edit connection: listener.Connection, tokens: config.Tokens) {
  serve(edit connection, tokens) catch Refusal(refusal) { session.refuse(edit connection, refusal) }
}

fn serve(edit connection: listener.Connection, tokens: config.Tokens) {
  _ = session.sign_in(edit connection, tokens)
  _ = session.read_line(edit connection)
  fail Refusal.bad_message
}
