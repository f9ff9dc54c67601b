// What the scripts share: starting the built relay, and playing its callers and workers.
import exec
import net
import settings
import tasks
import server/listener { Connection }

pub const caller_token = "caller-token-0123456789"
pub const other_token = "other-token-0123456789"
pub const worker_token = "worker-token-0123456789"
pub const max_body_size = 64 << 20

pub data Ports { callers: net.Port, workers: net.Port }

pub fn read_ports() -> Ports {
  port = settings.port("PORT") else panic("PORT isn't set")
  Ports { callers: port, workers: port + 1 }
}

pub fn with_relay<E>(
  ports: Ports,
  variables: [exec.Variable],
  silence: Duration = 30s,
  use: fn() fails E,
) {
  program = Env.get("PROGRAM") else panic("PROGRAM isn't set")
  command = exec.any_program(program, [
    "--callers",
    "127.0.0.1:{ports.callers}",
    "--workers",
    "127.0.0.1:{ports.workers}",
    "--silence",
    "{silence}",
  ])
  var env: List<exec.Variable> = [
    exec.Variable { name: "CALLER_TOKENS", value: "press:{caller_token},school:{other_token}" },
    exec.Variable { name: "WORKER_TOKENS", value: "layout:{worker_token}" },
  ]
  env.extend(variables)
  start = exec.Start { output: :pipe, error: :inherit, env }

  :started(relay) = exec.start(command, start) else panic("the relay didn't start")
  output = Exec.stream(relay, :output) else panic("the relay has no output")
  var printed = ""
  while printed.count("listening") < 2 {
    printed.add((output.next() else panic("the relay didn't start")).utf8_lossy())
  }

  use()
  if exec.stop(relay, :term, 10s) is not :exited(0) { panic("the relay didn't stop cleanly") }
}

// Runs a relay with this many MiB, whose workers needn't say that they're alive.
pub fn with_memory<E>(ports: Ports, mib: Int, use: fn() fails E) {
  with_relay(ports, [exec.Variable { name: "STET_MEMORY", value: "{mib}M" }], 10m, use)
}

// Its pages, its restart point and any input all have the same size.
pub data Book { kind: Text, page_count: Int, body_size: Size, has_input: Bool = true }

pub fn Book.input(self) -> List<u8> {
  if @has_input { @body(0) } else { [] }
}

pub fn Book.body(self, number: Int) -> List<u8> {
  var bytes = List.filled(@body_size - 8, u8.wrap(number))
  bytes.put_be64(u64(number))
  bytes
}

pub fn send_pages(edit worker: Connection, book: Book, first: Int, last: Int) {
  for number in first..=last {
    worker.send(concat(["page 1 {number} {book.body_size}\n", book.body(number)]))
  }
}

// Dropping this closes the connection.
pub type Client { socket: net.Conn, pub connection: Connection }

pub fn sign_in(port: net.Port, token: Str) -> Client {
  socket = net.connect("127.0.0.1", port)
  var connection = listener.wrap_outgoing(socket.id(), 120s)
  connection.send("hello {token}\n")
  expect_message(edit connection, "welcome", [])
  Client { socket, connection }
}

pub fn with_client(port: net.Port, token: Str, talk: fn(edit Connection) fails listener.EndReason) {
  var client = sign_in(port, token)
  talk(edit client.connection)
}

fn has_input_within(edit client: Client, time: Duration) -> Bool {
  client.connection.wait_for_input_or(tasks.Notify.new(), time, () => false) is :input
}

pub fn expect_silence(edit client: Client, time: Duration) {
  if has_input_within(edit client, time) {
    panic("expected nothing, but got {client.connection.read_line(1024).utf8_lossy()}")
  }
}

pub fn expect_refusal(take caller: Client) {
  if not has_input_within(edit caller, 10s) { panic("a question was left waiting") }
  expect_message(edit caller.connection, "failed relay-full", [])
}

pub fn expect_message(edit connection: Connection, line: Str, body: [u8]) {
  received = connection.read_line(1024).utf8_lossy()
  if received != line { panic("expected {line}, but got {received}") }
  if connection.read_exact(body.size) != body { panic("the wrong body came after {line}") }
}

pub fn expect_pages(edit caller: Connection, book: Book) {
  for number in 1..=book.page_count {
    expect_message(edit caller, "page {number} {book.body_size}", book.body(number))
  }

  expect_message(edit caller, "done {book.page_count}", [])
}
