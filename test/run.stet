// Runs the built relay on real sockets, at the largest sizes that it allows and with many clients.
import tasks
import ./support/books { Book, max_body_size, typo }
import ./support/clients { Client, ready_worker, sign_in, start_worker, with_caller }
import ./support/relay { Ports, caller_token, other_token, with_relay }

fn main() {
  with_relay(ports => {
    fail_over(ports, Book { kind: "largest", page_count: 32, body_size: max_body_size })
    fail_over(ports, Book { kind: "longest", page_count: 1_000_000, body_size: 16 })
    overrun(
      ports,
      Book { kind: "large", page_count: 33, body_size: max_body_size },
      "too-large",
      33,
    )
    overrun(
      ports,
      Book { kind: "long", page_count: 1_000_001, body_size: 16 },
      "too-large",
      1_000_001,
    )
    _ = tasks.map_index(200, n => {
      fail_over(ports, Book { kind: "crowd{n}", page_count: 100, body_size: 10_000 })
    })
  })

  with_relay(memory_mib: 128, ports => {
    ask_too_much(ports, 40 << 20)
    overrun(ports, Book { kind: "endless", page_count: 200, body_size: 1 << 20 }, "relay-full", 64)

    // The relay's next change frees the failed answer's memory, and it makes two every second.
    _ = tasks.sleep(2s)
    fail_over(ports, Book { kind: "next", page_count: 40, body_size: 1 << 20 })
  })

  with_relay(memory_mib: 512, answer_beside_a_full_backlog)
  with_relay(memory_mib: 512, make_room_in_a_full_backlog)
}

// One worker dies halfway through a page near the book's end, and another finishes the book.
fn fail_over(ports: Ports, book: Book) {
  point = book.page_count / 2
  torn_page = book.page_count - 1
  _ = tasks.all(
    () => read_book(ports, book),
    () => {
      var first = start_worker(ports, book.kind, book.body(0))
      first.send_pages(book, 1, point)
      first.send("point 1 {point} {book.body_size}\n")
      first.send(book.body(point))
      first.send_pages(book, point + 1, torn_page - 1)
      first.send("page 1 {torn_page} {book.body_size}\n")
      first.send(List.filled(book.body_size / 2, u8('?')))
      first.close()

      var second = ready_worker(ports, book.kind)
      order = "resume 1 {point} {book.body_size} {book.body_size}"
      second.expect_message(order, book.body(0) + book.body(point))
      second.send_pages(book, point + 1, book.page_count)
      second.send("end 1 {book.page_count}\n")
    },
  )
}

// A worker sends more than the relay will keep. The answer fails after a whole page, and both sides
// are told.
fn overrun(ports: Ports, book: Book, reason: Str, fewest_pages: Int) {
  _ = tasks.all(
    () => with_caller(ports, caller => {
      caller.send("ask {book.kind} 0\n")
      var received = 0
      while caller.connection.peek(4) == "page".bytes {
        received += 1
        caller.expect_message("page {received} {book.body_size}", book.body(received))
      }

      caller.expect_message("failed {reason}")
      if received < fewest_pages { panic("{book.kind} failed after only {received} pages") }
    }),
    () => {
      var worker = start_worker(ports, book.kind)
      worker.send_pages(book, 1, book.page_count)
      worker.expect_message("stop 1")
    },
  )
}

// There's no memory for this input, so a free worker doesn't help.
fn ask_too_much(ports: Ports, size: Size) {
  var worker = ready_worker(ports, "book")
  worker.expect_silence(500ms)
  var caller = sign_in(ports.callers, caller_token)
  caller.send(concat(["ask book {size}\n", List.filled(size, u8('?'))]))
  caller.expect_refusal()
  worker.expect_silence(500ms)
}

// Questions for a kind that nobody answers don't get in the way of someone else's answer.
fn answer_beside_a_full_backlog(ports: Ports) {
  var waiting = fill_backlog(ports)
  ask_typo(ports, 129).expect_refusal()

  book = Book { kind: "book", page_count: 900, body_size: 100_000 }
  var worker = ready_worker(ports, "book")
  worker.expect_silence(500ms)
  var caller = sign_in(ports.callers, other_token)
  caller.send(concat(["ask book {typo.body_size}\n", typo.body(0)]))
  worker.expect_message("start 1 {typo.body_size}", typo.body(0))
  worker.send_pages(book, 1, book.page_count)
  worker.send("end 1 {book.page_count}\n")
  caller.expect_pages(book)
  for edit client in waiting { client.expect_silence(1ms) }
}

// A question's share comes back when it's canceled, and when it's begun.
fn make_room_in_a_full_backlog(ports: Ports) {
  var waiting = fill_backlog(ports)
  _ = waiting.pop()
  _ = tasks.sleep(500ms)
  waiting.push(ask_typo(ports, 128))
  waiting[127].expect_silence(500ms)
  ask_typo(ports, 129).expect_refusal()

  var worker = start_worker(ports, "typo", typo.body(1))
  waiting.push(ask_typo(ports, 130))
  waiting[128].expect_silence(500ms)
  ask_typo(ports, 131).expect_refusal()
  for edit client in waiting { client.expect_silence(1ms) }
}

// Leaves 128 MiB of questions waiting. Nothing says when the relay has taken one on, so this waits
// after the two whose place in line matters.
fn fill_backlog(ports: Ports) -> List<Client> {
  var waiting = List<Client>()
  for number in 1..=128 {
    var client = ask_typo(ports, number)
    client.expect_silence(if number is 1 | 128 { 500ms } else { 1ms })
    waiting.push(client)
  }

  waiting
}

fn ask_typo(ports: Ports, number: Int) -> Client {
  var client = sign_in(ports.callers, caller_token)
  client.send(concat(["ask typo {typo.body_size}\n", typo.body(number)]))
  client
}

fn read_book(ports: Ports, book: Book) {
  with_caller(ports, caller => {
    caller.send("ask {book.kind} {book.body_size}\n")
    caller.send(book.body(0))
    caller.expect_pages(book)
  })
}
