// What callers' and workers' connections have in common: reading a line, signing in and ending.
import net
import tasks
import server/auth_throttle
import server/config
import server/listener

pub const max_line_size = 1024

pub const options: listener.Options = listener.Options {
  files_per_connection: 0,
  shutdown_timeout: 4s,

  // A long stream would count as a heavy request, and after one, new clients would be let in at
  // about 50 a second even by an idle relay.
  queues_new_callers: false,
}

// Why the relay closes a connection on a client that has done something wrong, asks too much, or
// has lost its kept answer.
pub table Refusal    | word: Str {
  bad_message        | "bad-message"
  bad_token          | "bad-token"
  forgotten          | "forgotten"
  relay_full         | "relay-full"
  replaced           | "replaced"
  try_later          | "try-later"
  too_large          | "too-large"
  too_many_questions | "too-many-questions"
  unknown_answer     | "unknown-answer"
}

pub fn refuse(edit connection: listener.Connection, refusal: Refusal) {
  connection.send("failed {refusal.word}\n")
}

pub fn read_line(edit connection: listener.Connection) -> Text {
  connection.read_line(max_line_size).into_text() else fail Refusal.bad_message
}

// Reads a connection's first line, and returns the name of the token's owner.
pub fn sign_in(edit connection: listener.Connection, tokens: config.Tokens) -> Text {
  claim if succeeds {
    last auth_throttle.verify_token_text returned :valid(owner) and owner == result
  }

  connection.mark_idle()
  line = read_line(edit connection)
  ["hello", token] = line.words().list() else fail Refusal.bad_message
  name = match auth_throttle.verify_token_text(connection.socket, token, tokens) {
    :valid(owner) => owner
    :invalid => fail Refusal.bad_token
    :try_later => fail Refusal.try_later
  }

  connection.send("welcome\n")
  connection.mark_idle()
  name
}

// The listener calls this when a connection ends in any way but by its handler returning.
pub fn send_goodbye(socket: net.Conn, reason: listener.EndReason) {
  // These are the endings that can come partway through a message.
  claim if reason is :stopped(_) | :aborted { Net.write never called }
  claim never uses Net except [Net.write]

  // A client that's turned away for lack of memory or connections is told so, and nothing else.
  claim if reason is :full { Net.write.calls.size == 1 }
  claim before Net.write(to, bytes) {
    to == socket and (reason is :full) == (bytes == "failed relay-full\n".bytes)
  }

  word = match reason {
    :full => "relay-full"
    :idle => "timed-out"
    :draining => "shutting-down"
    :too_long => "too-large"
    // A stop can come partway through a page, where a line would pass for some of its bytes.
    :stopped(_) | :closed | :aborted => return
  }

  _ = Net.write(socket, "failed {word}\n")
}
