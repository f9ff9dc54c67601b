// Runs the built relay with its memory full of finished books, which mustn't cost it any work.
import tasks
import ./support/books { Book, booklet }
import ./support/clients { sign_in, start_worker }
import ./support/kept { fetch }
import ./support/loads { Rush, shelve }
import ./support/relay { Ports, other_token, patient, with_relay }

fn main() {
  with_relay(memory_mib: 512, silence: patient, ports => {
    _ = shelve(ports, 220)
    loads.pause_callers(ports, 8, 8 << 20, 5s)
  })

  with_relay(memory_mib: 512, silence: patient, ports => {
    book = Book { kind: "book", page_count: 400, body_size: 2000, has_input: false }
    marks = loads.interleave(ports, book, 600, 20, 8 << 20)
    for mark in marks.last_items(50) { fetch(ports, book, mark) }
  })

  with_relay(memory_mib: 512, silence: patient, ports => {
    _ = shelve(ports, 220)
    loads.cut_back(ports, long_book(400_000), 0)
  })

  with_relay(
    memory_mib: 128,
    silence: patient,
    ports => loads.cut_back(ports, long_book(1_000_000), 0),
  )

  with_relay(memory_mib: 512, silence: patient, ports => {
    unread = kept.keep_unread(ports, booklet)
    _ = shelve(ports, 220)
    loads.rush(ports, loads.twenty_large(:input), 30s)
    fetch(ports, booklet, unread)
  })

  with_relay(memory_mib: 512, silence: patient, keep_a_quarter)
  with_relay(memory_mib: 512, silence: patient, announce_inputs)
  with_relay(memory_mib: 128, silence: patient, finish_a_book_while_an_input_waits)
  with_relay(memory_mib: 128, silence: patient, ports => {
    for _ in 0..30 { _ = kept.keep_unread(ports, booklet) }
    for mib in [16, 12, 32, 64] {
      for word in ["page 1 2", "point 1 1"] { send_too_much(ports, word, mib << 20) }
    }
  })
}

// A quarter of the memory is a little over 67 of these books.
fn keep_a_quarter(ports: Ports) {
  marks = shelve(ports, 220)
  for mark in marks[..152] { kept.expect_forgotten(ports, mark) }
  for mark in marks[152..] { fetch(ports, booklet, mark) }
}

// These inputs never begin to arrive, so they aren't added up.
fn announce_inputs(ports: Ports) {
  marks = shelve(ports, 50)
  var callers = List.filled_by(20, _ => sign_in(ports.callers, other_token))
  for edit caller in callers {
    caller.send("ask big {8 << 20}\n")
    caller.expect_silence(10ms)
  }

  for mark in marks { fetch(ports, booklet, mark) }
}

// The input can't be read until the book has gone, and that can't go until its caller has read it.
fn finish_a_book_while_an_input_waits(ports: Ports) {
  book = Book { kind: "book", page_count: 700, body_size: 100_000 }
  var (reader, _) = kept.keep(ports, book)
  kept.write_book(ports, book)
  _ = tasks.all(
    () => {
      _ = tasks.sleep(2s)
      reader.expect_marked_pages(book)
    },
    () => {
      load = Rush { kind: :input, count: 1, body_size: 20 << 20, pieces: 1, gap: 0s }
      loads.rush(ports, load, 10s)
    },
  )
}

fn long_book(page_count: Int) -> Book {
  Book { kind: "big", page_count, body_size: 16, has_input: false }
}

// Nothing can be forgotten, and the worker isn't to blame.
fn send_too_much(ports: Ports, start: Str, size: Size) {
  var caller = sign_in(ports.callers, other_token)
  caller.send("ask big 0\n")
  var worker = start_worker(ports, "big")
  worker.send(concat(["page 1 1 1\na{start} {size}\n", List.filled(size, u8('?'))]))
  worker.expect_message("stop 1")
  caller.expect_message("page 1 1", "a")
  caller.expect_message("failed relay-full")
}
