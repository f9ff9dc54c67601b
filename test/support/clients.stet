// Plays the relay's callers and workers, on real sockets.
import net
import tasks
import server/listener { Connection }
import ./books { Book }

pub fn send_pages(edit worker: Connection, book: Book, first: Int, last: Int) {
  for number in first..=last {
    worker.send(concat(["page 1 {number} {book.body_size}\n", book.body(number)]))
  }
}

// Dropping this closes the connection.
pub type Client { socket: net.Conn, pub connection: Connection }

pub fn sign_in(port: net.Port, token: Str) -> Client {
  socket = net.connect("127.0.0.1", port)
  var connection = listener.wrap_outgoing(socket.id(), 120s)
  connection.send("hello {token}\n")
  expect_message(edit connection, "welcome", [])
  Client { socket, connection }
}

pub fn with_client(port: net.Port, token: Str, talk: fn(edit Connection) fails listener.EndReason) {
  var client = sign_in(port, token)
  talk(edit client.connection)
}

fn has_input_within(edit client: Client, time: Duration) -> Bool {
  client.connection.wait_for_input_or(tasks.Notify.new(), time, () => false) is :input
}

pub fn expect_silence(edit client: Client, time: Duration) {
  if has_input_within(edit client, time) {
    panic("expected nothing, but got {client.connection.read_line(1024).utf8_lossy()}")
  }
}

pub fn expect_refusal(take caller: Client) {
  if not has_input_within(edit caller, 10s) { panic("a question was left waiting") }
  expect_message(edit caller.connection, "failed relay-full", [])
}

pub fn expect_message(edit connection: Connection, line: Str, body: [u8]) {
  received = connection.read_line(1024).utf8_lossy()
  if received != line { panic("expected {line}, but got {received}") }
  if connection.read_exact(body.size) != body { panic("the wrong body came after {line}") }
}

pub fn expect_pages(edit caller: Connection, book: Book) {
  for number in 1..=book.page_count {
    expect_message(edit caller, "page {number} {book.body_size}", book.body(number))
  }

  expect_message(edit caller, "done {book.page_count}", [])
}
