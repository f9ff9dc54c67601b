// The messages of PROTOCOL.md, as bytes. Each is a line, and then the bodies whose sizes it gives.
import server/listener
import ./answer { Point }
import ./session { Refusal }
import ./transcript { Blob, Notice }

pub const max_body_size = 64 << 20

pub data Question { kind: Text, input: Blob }

// What a worker can do. It takes questions of this kind, and its restart points are in this format.
pub data Skill { kind: Text, format: Text }

pub type Output =
  | page(number: Int, bytes: Blob)
  | point(after: Int, state: Blob)
  | end(page_count: Int)

// What a worker says about a run, which is one go at one answer.
pub type Report = output(Output) | bad_input | bad_point

pub type WorkerMessage = ready(Skill) | alive | report(run: Int, Report)

pub fn WorkerMessage.body_size(self) -> Size {
  if self is :report(_, :output(:page(_, body) | :point(_, body))) { body.value.size } else { 0 }
}

// What a worker is told.
pub type Order =
  | start(run: Int, input: Blob)
  | resume(run: Int, input: Blob, point: Point)
  | stop(run: Int)

pub fn read_question(edit connection: listener.Connection) -> Question {
  line = session.read_line(edit connection)
  ["ask", kind, size] = line.words().list() else fail Refusal.bad_message
  Question { kind, input: read_body(edit connection, size) }
}

pub fn read_worker_message(edit connection: listener.Connection) -> WorkerMessage {
  // A page or a point only ever holds a body that has arrived whole.
  claim if succeeds {
    if result is :report(_, :output(:page(_, body) | :point(_, body))) {
      last read_body returned whole and whole == body
    }
  }

  line = session.read_line(edit connection)
  match line.words().list() {
    ["ready", kind, format] => :ready(Skill { kind, format })
    ["alive"] => :alive
    ["page", run, number, size] =>
      output(run, :page(parse_number(number), read_body(edit connection, size)))
    ["point", run, after, size] =>
      output(run, :point(parse_number(after), read_body(edit connection, size)))
    ["end", run, page_count] => output(run, :end(parse_number(page_count)))
    ["bad-input", run] => :report(parse_number(run), :bad_input)
    ["bad-point", run] => :report(parse_number(run), :bad_point)
    else => fail Refusal.bad_message
  }
}

fn output(run: Str, take sent: Output) -> WorkerMessage {
  :report(parse_number(run), :output(sent))
}

fn parse_number(word: Str) -> Size {
  number = word.parse_digits(10) else fail Refusal.bad_message
  Size.of(number) else fail Refusal.bad_message
}

// Fails unless the whole body arrives.
fn read_body(edit connection: listener.Connection, size_word: Str) -> Blob {
  claim if succeeds {
    size_word.parse_digits(10) == result.value.size
      and connection.consumed == old connection.consumed + result.value
  }

  size = parse_number(size_word)
  if size > max_body_size { fail Refusal.too_large }
  Frozen.of(connection.read_exact(size))
}

pub fn send_notice(edit connection: listener.Connection, notice: Notice) {
  match notice {
    :page(number, bytes) => {
      connection.send("page {number} {bytes.value.size}\n")
      connection.send(bytes.value)
    }
    :discard(first, last) => connection.send("discard {first} {last}\n")
    :done(page_count) => connection.send("done {page_count}\n")
    :failed(failure) => connection.send("failed {failure.word}\n")
  }
}

pub fn send_order(edit connection: listener.Connection, order: Order) {
  match order {
    :start(run, input) => {
      connection.send("start {run} {input.value.size}\n")
      connection.send(input.value)
    }
    :resume(run, input, point) => {
      connection.send("resume {run} {point.after} {input.value.size} {point.state.value.size}\n")
      connection.send(input.value)
      connection.send(point.state.value)
    }
    :stop(run) => connection.send("stop {run}\n")
  }
}
