// Runs the relay out of memory, with no finished book that it could forget.
import tasks
import ./support/answers { fail_over, overrun }
import ./support/bookmarks { fetch, keep_and_close, keep_unread }
import ./support/books { Book, booklet, max_body_size }
import ./support/clients { ready_worker, sign_in, start_worker, with_caller }
import ./support/relay { Ports, caller_token, other_token, patient, with_relay }

fn main() {
  with_relay(memory_mib: 128, ports => {
    ask_too_much(ports, 40 << 20)
    overrun(ports, Book { kind: "endless", page_count: 200, body_size: 1 << 20 }, "relay-full", 64)

    // The relay's next change frees the failed answer's memory, and it makes two every second.
    _ = tasks.sleep(2s)
    fail_over(ports, Book { kind: "next", page_count: 40, body_size: 1 << 20 })
  })

  with_relay(memory_mib: 128, silence: patient, ports => {
    for _ in 0..30 { _ = keep_unread(ports, booklet) }
    for mib in [16, 12, 32, 64] {
      for word in ["page 1 2", "point 1 1"] { send_too_much(ports, word, mib << 20) }
    }
  })

  with_relay(memory_mib: 128, skip_a_page_of_a_kept_answer)
  with_relay(memory_mib: 128, come_back_after_a_shortage)
}

// There's no memory for this input, so a free worker doesn't help.
fn ask_too_much(ports: Ports, size: Size) {
  var worker = ready_worker(ports, "book")
  worker.expect_silence(500ms)
  var caller = sign_in(ports.callers, caller_token)
  caller.send(concat(["ask book {size}\n", List.filled(size, u8('?'))]))
  caller.expect_refusal()
  worker.expect_silence(500ms)
}

// Nothing can be forgotten, and the worker isn't to blame.
fn send_too_much(ports: Ports, start: Str, size: Size) {
  var caller = sign_in(ports.callers, other_token)
  caller.send("ask big 0\n")
  var worker = start_worker(ports, "big")
  worker.send(concat(["page 1 1 1\na{start} {size}\n", List.filled(size, u8('?'))]))
  worker.expect_message("stop 1")
  caller.expect_message("page 1 1", "a")
  caller.expect_message("failed relay-full")
}

// The failure waits for the answer's caller, and the worker can go on to another question.
fn skip_a_page_of_a_kept_answer(ports: Ports) {
  mark = keep_and_close(ports, Book { ..booklet, kind: "book" })
  var worker = start_worker(ports, "book")
  worker.send("page 1 1 1\napage 1 2 {max_body_size}\n")
  worker.send(List.filled(max_body_size, u8('?')))
  worker.expect_message("stop 1")
  with_caller(ports, caller => {
    caller.send("rejoin {mark}\n")
    caller.expect_message("kept {mark}")
    caller.expect_marked("page 1 1", "a")
    caller.expect_marked("failed relay-full")
  })

  worker.send("ready book v1\n")
  with_caller(ports, caller => {
    caller.send("ask book 2\nin")
    worker.expect_message("start 2 2", "in")
  })
}

// Each of these answers sends a restart point, and the later ones fail for lack of memory. Between
// them, those points would be enough to stop the relay from making any change at all.
fn come_back_after_a_shortage(ports: Ports) {
  unread = Book { kind: "unread", page_count: 700, body_size: 100_000 }
  mark = keep_unread(ports, unread)
  book = Book { kind: "book", page_count: 1, body_size: 8 }
  var workers = List.filled_by(400, _ => {
    _ = keep_and_close(ports, book)
    var worker = start_worker(ports, "book", book.body(0))
    worker.send_pages(book, 1, 1)
    worker
  })

  for edit worker in workers {
    worker.send(concat(["point 1 1 {unread.body_size}\n", unread.body(1)]))
    _ = tasks.sleep(1ms)
  }

  workers[399].expect_message("stop 1")
  fetch(ports, unread, mark)
}
