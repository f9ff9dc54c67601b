// Plays the callers and workers of a scene. Each connection has a name, and stays open.
import server/scenarios { close, connect_to, write_bytes, write_bytes_until }

pub const caller_token = "caller-token-0123456789"
pub const other_token = "other-token-0123456789"
pub const worker_token = "worker-token-0123456789"
pub const worker_port = 9000

// The simulated network holds 64 KB for a client that isn't reading.
pub const large_body = "x".repeat(300_000)

// Sends text on the named connection, which stays open, and returns what arrives within a second.
pub fn send(connection: Str, text: Str) -> Text {
  write_bytes(connection, text, 1s).bytes().utf8_lossy()
}

// Sends text, and expects the relay to close the connection. Returns what it said first.
pub fn send_last(connection: Str, text: Str) -> Text {
  reply = write_bytes(connection, text, 1s)
  expect reply.is_closed()
  reply.bytes().utf8_lossy()
}

pub fn receive(connection: Str) -> Text { send(connection, "") }

// Returns whatever arrives first within this time, and expects the connection to stay open.
pub fn receive_within(connection: Str, time: Duration) -> Text {
  reply = write_bytes_until(connection, "", time, reply => not reply.bytes().is_empty())
  expect not reply.is_closed()
  reply.bytes().utf8_lossy()
}

pub fn tell(connection: Str, text: Str) { expect send(connection, text) == "" }

// Sends text, and reads only what has already arrived.
pub fn blurt(connection: Str, text: Str) -> Text {
  write_bytes_until(connection, text, 0s, _ => true).bytes().utf8_lossy()
}

// Connects a worker that's ready to lay out a book, and returns any order that it gets at once.
pub fn add_worker(name: Str, format: Str = "v1") -> Text {
  connect_to(name, worker_port)
  send(name, "hello {worker_token}\nready book {format}\n").trim_prefix("welcome\n")
}

pub fn ask(caller: Str, input: Str = "in", token: Str = caller_token) {
  expect send(caller, "hello {token}\nask book {input.size}\n{input}") == "welcome\n"
}

// Has the worker "a" take the question that "caller" has sent, and send these messages. Returns
// what the caller gets.
pub fn begin_run(messages: Str) -> Text {
  expect add_worker("a") == "start 1 2\nin"
  tell("a", messages)
  receive("caller")
}

pub fn begin_answer(messages: Str) -> ignorable Text {
  ask("caller")
  begin_run(messages)
}

// Two pages with the point P between them, what a caller gets of those, and the next worker's
// order.
pub const with_one_point = "page 1 1 1\napoint 1 1 1\nPpage 1 2 1\nb"
pub const first_two_pages = "page 1 1\napage 2 1\nb"
pub const resume_at_point = "resume 1 1 2 1\ninP"

// The pages a to d, with the points P and Q after the first two.
pub const with_two_points = with_one_point + "point 1 2 1\nQpage 1 3 1\ncpage 1 4 1\nd"
