// The messages of PROTOCOL.md, as bytes. Each is a line, and then the bodies whose sizes it gives.
import net
import tasks
import server/listener { Connection, EndReason }
import ./answer { Point }
import ./blob { Blob }
import ./bookmark { Bookmark }
import ./relay { WorkerId }
import ./room
import ./session { Refusal }
import ./transcript { Notice }

pub const max_body_size = 64 << 20

// The listener gives a client its full time to read this much, even while memory is low.
const max_send_size = 64 << 10

pub data Question { kind: Text, input: Blob }

// What a caller comes for.
pub type Request = ask(Question) | keep(Question) | rejoin(Bookmark) | forget(Bookmark)

// What a worker can do. It takes questions of this kind, and its restart points are in this format.
pub data Skill { kind: Text, format: Text }

pub type Output =
  | page(number: Int, bytes: Blob)
  | point(after: Int, state: Blob)
  | end(page_count: Int)

// What a worker says about a run, which is one go at one answer.
pub type Report = output(Output) | bad_input | bad_point

pub type WorkerMessage = ready(Skill) | alive | report(run: Int, Report)

pub fn WorkerMessage.body_size(self) -> Size {
  claim result == body_of(self).size

  if self is :report(_, :output(:page(_, body) | :point(_, body))) { body.value.size } else { 0 }
}

// What a worker is told.
pub type Order =
  | start(run: Int, input: Blob)
  | resume(run: Int, input: Blob, point: Point)
  | stop(run: Int)

// PROTOCOL.md's table of what a worker sends.
spec fn spells(words: [[u8]], message: WorkerMessage) -> Bool {
  match message {
    :ready(skill) => words == ["ready".bytes, skill.kind.bytes, skill.format.bytes]
    :alive => words == ["alive".bytes]
    :report(run, report) => match report {
      :output(:page(number, page)) => says(words, "page", [run, number, page.value.size])
      :output(:point(after, state)) => says(words, "point", [run, after, state.value.size])
      :output(:end(count)) => says(words, "end", [run, count])
      :bad_input => says(words, "bad-input", [run])
      :bad_point => says(words, "bad-point", [run])
    }
  }
}

spec fn says(words: [[u8]], first: [u8], numbers: [Int]) -> Bool {
  words.size == 1 + numbers.size
    and words[0] == first
    and every index, number in numbers { words[1 + index].parse_digits(10) == number }
}

spec fn is_body(body: Blob, size: [u8]) -> Bool { size.parse_digits(10) == body.value.size }

spec fn body_of(message: WorkerMessage) -> [u8] {
  if message is :report(_, :output(:page(_, body) | :point(_, body))) { body.value } else { [] }
}

spec fn ending(connection: Connection) -> [u8] {
  if connection.had_crlf { "\r\n" } else { "\n" }
}

// PROTOCOL.md's table of what a caller sends.
spec fn spells_request(words: [[u8]], request: Request) -> Bool {
  match request {
    :ask(question) => asks(words, "ask", question)
    :keep(question) => asks(words, "keep", question)
    :rejoin(bookmark) => words == ["rejoin".bytes, bookmark.word().bytes]
    :forget(bookmark) => words == ["forget".bytes, bookmark.word().bytes]
  }
}

spec fn asks(words: [[u8]], first: [u8], question: Question) -> Bool {
  words is [word, kind, size]
    and word == first
    and question.kind == kind
    and is_body(question.input, size)
}

spec fn input_of(request: Request) -> [u8] {
  match request {
    :ask(question) | :keep(question) => question.input.value
    :rejoin(_) | :forget(_) => []
  }
}

pub fn read_request(edit connection: Connection) -> Request {
  claim if succeeds {
    last session.read_line returned line
      and spells_request(line.word_list(), result)
      and connection.consumed
        == old connection.consumed + line.bytes + ending(connection) + input_of(result)
  }

  line = session.read_line(edit connection)
  match line.words().list() {
    ["ask", kind, size] => :ask(Question { kind, input: read_input(edit connection, size) })
    ["keep", kind, size] => :keep(Question { kind, input: read_input(edit connection, size) })
    ["rejoin", word] => :rejoin(parse_bookmark(word))
    ["forget", word] => :forget(parse_bookmark(word))
    else => fail Refusal.bad_message
  }
}

fn parse_bookmark(word: Str) -> Bookmark { bookmark.parse(word) else fail Refusal.unknown_answer }

// A page or a point of this run was too large for the memory, and has been read past.
pub data Skipped { run: Int }

pub fn read_worker_message(edit connection: Connection, sender: WorkerId) -> WorkerMessage {
  // A page or a point only ever holds a body that has arrived whole.
  claim if succeeds {
    if result is :report(_, :output(:page(_, body) | :point(_, body))) {
      last read_body returned whole and whole == body
    }
  }

  // The message is what its line says, and nothing is read but that line and its body.
  claim if succeeds {
    last session.read_line returned line
      and spells(line.word_list(), result)
      and connection.consumed
        == old connection.consumed + line.bytes + ending(connection) + body_of(result)
  }

  line = session.read_line(edit connection)
  match line.words().list() {
    ["ready", kind, format] => :ready(Skill { kind, format })
    ["alive"] => :alive
    ["page", run, number, size] =>
      output(run, :page(parse_number(number), read_output(edit connection, sender, run, size)))
    ["point", run, after, size] =>
      output(run, :point(parse_number(after), read_output(edit connection, sender, run, size)))
    ["end", run, page_count] => output(run, :end(parse_number(page_count)))
    ["bad-input", run] => :report(parse_number(run), :bad_input)
    ["bad-point", run] => :report(parse_number(run), :bad_point)
    else => fail Refusal.bad_message
  }
}

fn output(run: Str, take sent: Output) -> WorkerMessage {
  :report(parse_number(run), :output(sent))
}

fn parse_number(word: Str) -> Size {
  number = word.parse_digits(10) else fail Refusal.bad_message
  Size.of(number) else fail Refusal.bad_message
}

fn parse_body_size(word: Str) -> Size {
  claim if succeeds { word.parse_digits(10) == result }

  size = parse_number(word)
  if size > max_body_size { fail Refusal.too_large }
  size
}

fn read_input(edit connection: Connection, size_word: Str) -> Blob {
  size = parse_body_size(size_word)
  room.prepare_for_input(size)
  read_body(edit connection, size)
}

fn read_output(edit connection: Connection, sender: WorkerId, run: Str, size_word: Str) -> Blob {
  size = parse_body_size(size_word)
  if room.prepare_for_output(sender, size) { return read_body(edit connection, size) }
  skip_body(edit connection, size)
  fail Skipped { run: parse_number(run) }
}

// Fails unless the whole body arrives.
fn read_body(edit connection: Connection, size: Size) -> Blob {
  claim if succeeds {
    result.value.size == size and connection.consumed == old connection.consumed + result.value
  }

  if size <= connection.buffered_size() { return Frozen.of(connection.read_exact(size)) }

  // Bodies only need room side by side once they have begun to arrive.
  _wait_share = room.share_for_wait()
  _ = connection.peek(1)
  _body_share = room.share_for_body(size)
  Frozen.of(connection.read_exact(size))
}

fn skip_body(edit connection: Connection, size: Size) {
  var left = size
  while left > 0 {
    left -= connection.read_some(min(left, room.max_small_body_size)).size
  }
}

// PROTOCOL.md's two tables of what the relay sends: each message's line, and then its bodies.

spec fn notice_parts(notice: Notice, bookmark: Bookmark?) -> [[u8]] {
  mark: [u8] = if bookmark is some(given) { [' '] + given.word().bytes } else { [] }
  match notice {
    :page(number, page) => [line_of("page", [number, page.value.size], mark), page.value]
    :discard(first, last) => [line_of("discard", [first, last], mark)]
    :done(count) => [line_of("done", [count], mark)]
    :failed(failure) => ["failed ".bytes + failure.word.bytes + mark + ['\n']]
  }
}

spec fn order_parts(order: Order) -> [[u8]] {
  match order {
    :start(run, input) => [line_of("start", [run, input.value.size], []), input.value]
    :resume(run, input, point) => [
      line_of("resume", [run, point.after, input.value.size, point.state.value.size], []),
      input.value,
      point.state.value,
    ]
    :stop(run) => [line_of("stop", [run], [])]
  }
}

spec fn line_of(word: [u8], numbers: [Int], mark: [u8]) -> [u8] {
  word + numbers.flat_map(number => [' '] + signed_decimal(number)) + mark + ['\n']
}

// Whatever a page holds and whatever follows it, a caller that reads one line, and then as many
// bytes as the line's last word says, gets that page and no more.
pub proof fn page_reads_back(number: Size, page: Blob, later: [u8]) {
  spec parts = notice_parts(:page(number, page), none)
  spec stream = parts[0] + parts[1] + later
  claim stream.find_where(byte => byte == '\n') is some(end)
    and stream[..end].word_list() is [word, first, second]
    and word == "page"
    and parsed_int(first) == number
    and parsed_int(second) == page.value.size
    and stream[end + 1..] == page.value + later

  a = signed_decimal(number)
  b = signed_decimal(page.value.size)
  int_reads_back(number, 0)
  int_reads_back(page.value.size, 0)
  line = "page".bytes + [' '] + a + [' '] + b
  prove parts[0] == line + ['\n']
  prove every c in a + b { '0' <= c <= '9' }
  prove stream.find_where(byte => byte == '\n') == line.size
  prove stream[..line.size] == line
  prove b.word_list() == [b]
  prove ([' '] + b).word_list() == [b]
  prove ([' '] + a + [' '] + b).word_list() == [a, b]
  prove line.word_list() == ["page".bytes, a, b]
}

// The same goes for a page of a kept answer, whose bookmark is one more word.
pub proof fn marked_page_reads_back(number: Size, page: Blob, bookmark: Bookmark, later: [u8]) {
  spec parts = notice_parts(:page(number, page), bookmark)
  spec stream = parts[0] + parts[1] + later
  claim stream.find_where(byte => byte == '\n') is some(end)
    and stream[..end].word_list() is [word, first, second, third]
    and word == "page"
    and parsed_int(first) == number
    and parsed_int(second) == page.value.size
    and third == bookmark.word().bytes
    and stream[end + 1..] == page.value + later

  a = signed_decimal(number)
  b = signed_decimal(page.value.size)
  mark = bookmark.word().bytes
  int_reads_back(number, 0)
  int_reads_back(page.value.size, 0)
  line = "page".bytes + [' '] + a + [' '] + b + [' '] + mark
  prove parts[0] == line + ['\n']
  prove every c in a + b { '0' <= c <= '9' }
  prove every c in line { c != '\n' }
  prove stream.find_where(byte => byte == '\n') == line.size
  prove stream[..line.size] == line
  prove mark.word_list() == [mark]
  prove ([' '] + mark).word_list() == [mark]
  prove ([' '] + b + [' '] + mark).word_list() == [b, mark]
  prove ([' '] + a + [' '] + b + [' '] + mark).word_list() == [a, b, mark]
  prove line.word_list() == ["page".bytes, a, b, mark]
}

pub fn send_kept(edit connection: Connection, bookmark: Bookmark) {
  claim Connection.send.calls.size == 1
  claim before Connection.send(_, bytes) { bytes == "kept ".bytes + bookmark.word().bytes + ['\n'] }

  connection.send("kept {bookmark.word()}\n")
}

pub fn send_forgotten(edit connection: Connection) { connection.send("forgotten\n") }

pub fn send_notice(edit connection: Connection, notice: Notice, bookmark: Bookmark?) {
  // It sends just those parts, in order, and only succeeds if all of them were sent.
  claim never uses Connection.send except [send_part]
  claim before send_part(_, bytes) {
    notice_parts(notice, bookmark).get(send_part.calls.size) == bytes and send_part never failed
  }

  claim if succeeds {
    send_part.calls.size == notice_parts(notice, bookmark).size and send_part never failed
  }

  mark = if bookmark is some(given) { " {given.word()}" } else { "" }
  match notice {
    :page(number, bytes) => {
      send_part(edit connection, "page {number} {bytes.value.size}{mark}\n")
      send_part(edit connection, bytes.value)
    }
    :discard(first, last) => send_part(edit connection, "discard {first} {last}{mark}\n")
    :done(page_count) => send_part(edit connection, "done {page_count}{mark}\n")
    :failed(failure) => send_part(edit connection, "failed {failure.word}{mark}\n")
  }
}

// Sends the bytes in pieces, so that a caller has its full time to read them.
fn send_part(edit connection: Connection, bytes: [u8]) {
  claim before Connection.send(_, piece) {
    start = Connection.send.calls.size * max_send_size
    piece == bytes[start..min(start + max_send_size, bytes.size)] and Connection.send never failed
  }

  claim if succeeds {
    Connection.send.calls.size * max_send_size >= bytes.size and Connection.send never failed
  }

  for index in 0..bytes.size.ceil_div(max_send_size) {
    start = index * max_send_size
    connection.send(bytes[start..min(start + max_send_size, bytes.size)])
  }
}

// Writes to the socket itself, so that another task can go on reading from the connection. It fails
// if the worker reads none of the order for `patience`.
pub fn send_order(socket: net.ConnId, order: Order, patience: Duration) {
  claim before write_whole(to, parts, _) { to == socket and parts == order_parts(order) }
  claim write_whole.calls.size == 1 and if succeeds { write_whole returned _ }

  match order {
    :start(run, input) =>
      write_whole(socket, ["start {run} {input.value.size}\n".bytes, input.value], patience)
    :resume(run, input, point) => {
      line = "resume {run} {point.after} {input.value.size} {point.state.value.size}\n"
      write_whole(socket, [line.bytes, input.value, point.state.value], patience)
    }
    :stop(run) => write_whole(socket, ["stop {run}\n".bytes], patience)
  }
}

// It's a single write, so if that's broken off, the socket takes no goodbye after it.
fn write_whole(socket: net.ConnId, parts: [[u8]], patience: Duration) {
  claim before Net.write_pieces(to, pieces) { to == socket and pieces == parts }
  claim Net.write_pieces.calls.size == 1 and succeeds == (Net.write_pieces returned :sent)

  written = tasks.idle_write_timeout(patience, () => Net.write_pieces(socket, parts))
  if written is not :sent { fail EndReason.aborted }
}
