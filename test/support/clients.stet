// Plays the relay's callers and workers, on real sockets.
import net
import tasks
import server/listener { Connection }
import ./books { Book }

// Dropping this closes the connection.
pub type Client { socket: net.Conn, pub connection: Connection }

pub fn sign_in(port: net.Port, token: Str) -> Client {
  socket = net.connect("127.0.0.1", port)
  connection = listener.wrap_outgoing(socket.id(), 120s)
  var client = Client { socket, connection }
  client.send("hello {token}\n")
  client.expect_message("welcome")
  client
}

pub fn Client.send(edit self, bytes: [u8]) {
  @connection.send(bytes)
  @connection.flush()
}

pub fn Client.send_pages(edit self, book: Book, first: Int, last: Int) {
  for number in first..=last {
    @send(concat(["page 1 {number} {book.body_size}\n", book.body(number)]))
  }
}

fn Client.has_input_within(edit self, time: Duration) -> Bool {
  @connection.wait_for_input_or(tasks.Notify.new(), time, () => false) is :input
}

pub fn Client.expect_silence(edit self, time: Duration) {
  if @has_input_within(time) {
    panic("expected nothing, but got {@connection.read_line(1024).utf8_lossy()}")
  }
}

pub fn Client.expect_refusal(take self) {
  if not @has_input_within(10s) { panic("a question was left waiting") }
  @expect_message("failed relay-full")
}

pub fn Client.expect_message(edit self, line: Str, body: [u8] = []) {
  received = @connection.read_line(1024).utf8_lossy()
  if received != line { panic("expected {line}, but got {received}") }
  if @connection.read_exact(body.size) != body { panic("the wrong body came after {line}") }
}

pub fn Client.expect_pages(edit self, book: Book) {
  for number in 1..=book.page_count {
    @expect_message("page {number} {book.body_size}", book.body(number))
  }

  @expect_message("done {book.page_count}")
}

// For a kept answer, whose lines end in a bookmark. Returns that.
pub fn Client.expect_marked(edit self, line: Str, body: [u8] = []) -> ignorable Text {
  received = @connection.read_line(1024).utf8_lossy()
  mark = received.strip_prefix("{line} ") else panic("expected {line}, but got {received}")
  if @connection.read_exact(body.size) != body { panic("the wrong body came after {line}") }
  mark
}

pub fn Client.expect_marked_pages(edit self, book: Book) {
  for number in 1..=book.page_count {
    @expect_marked("page {number} {book.body_size}", book.body(number))
  }

  @expect_marked("done {book.page_count}")
}

pub fn with_client(port: net.Port, token: Str, talk: fn(edit Client) fails listener.EndReason) {
  var client = sign_in(port, token)
  talk(edit client)
}
