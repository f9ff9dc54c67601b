// Plays the relay's callers and workers, on real sockets.
import net
import tasks
import server/listener { Connection }
import ./books { Book }
import ./relay { Ports, caller_token, worker_token }

// Dropping this closes the connection.
pub type Client { socket: net.Conn, pub connection: Connection }

pub fn sign_in(port: net.Port, token: Str) -> Client {
  socket = net.connect("127.0.0.1", port)
  connection = listener.wrap_outgoing(socket.id(), 120s)
  var client = Client { socket, connection }
  client.send("hello {token}\n")
  client.expect_message("welcome")
  client
}

// Returns a worker that has said that it's ready for this kind.
pub fn ready_worker(ports: Ports, kind: Str) -> Client {
  var worker = sign_in(ports.workers, worker_token)
  worker.send("ready {kind} v1\n")
  worker
}

// Returns a worker that has been told to start on this input, as its run 1.
pub fn start_worker(ports: Ports, kind: Str, input: [u8] = []) -> Client {
  var worker = ready_worker(ports, kind)
  worker.expect_message("start 1 {input.size}", input)
  worker
}

pub fn with_caller(ports: Ports, talk: fn(edit Client) fails listener.EndReason) {
  var caller = sign_in(ports.callers, caller_token)
  talk(edit caller)
}

pub fn Client.close(take self) {}

// Returns once the relay has heard all that this worker has sent, and has dropped it. No message
// asks for that, so this sends one that doesn't exist, and waits for it to be refused.
pub fn Client.leave_once_heard(edit self) {
  @send("goodbye\n")
  @expect_message("failed bad-message")
}

pub fn Client.send(edit self, bytes: [u8]) {
  @connection.send(bytes)
  @connection.flush()
}

pub fn Client.send_pages(edit self, book: Book, first: Int, last: Int) {
  for number in first..=last {
    @send(concat(["page 1 {number} {book.body_size}\n", book.body(number)]))
  }
}

fn Client.has_input_within(edit self, time: Duration) -> Bool {
  @connection.wait_for_input_or(tasks.Notify.new(), time, () => false) is :input
}

pub fn Client.expect_silence(edit self, time: Duration) {
  if @has_input_within(time) {
    panic("expected nothing, but got {@connection.read_line(1024).utf8_lossy()}")
  }
}

pub fn Client.expect_refusal(take self) {
  if not @has_input_within(10s) { panic("a question was left waiting") }
  @expect_message("failed relay-full")
}

pub fn Client.expect_message(edit self, line: Str, body: [u8] = []) {
  received = @connection.read_line(1024).utf8_lossy()
  if received != line { panic("expected {line}, but got {received}") }
  if @connection.read_exact(body.size) != body { panic("the wrong body came after {line}") }
}

pub fn Client.expect_pages(edit self, book: Book) {
  for number in 1..=book.page_count {
    @expect_message("page {number} {book.body_size}", book.body(number))
  }

  @expect_message("done {book.page_count}")
}

// For a kept answer, whose lines end in a bookmark. Returns that.
pub fn Client.expect_marked(edit self, line: Str, body: [u8] = []) -> ignorable Text {
  received = @connection.read_line(1024).utf8_lossy()
  mark = received.strip_prefix("{line} ") else panic("expected {line}, but got {received}")
  if @connection.read_exact(body.size) != body { panic("the wrong body came after {line}") }
  mark
}

pub fn Client.expect_marked_pages(edit self, book: Book) {
  for number in 1..=book.page_count {
    @expect_marked("page {number} {book.body_size}", book.body(number))
  }

  @expect_marked("done {book.page_count}")
}
