// Which finished books are forgotten to make room in memory, and which stay.
import tasks
import ./support/bookmarks {
  expect_forgotten, fetch, keep, keep_and_close, keep_and_read, keep_unread, write_book,
}
import ./support/books { Book, booklet, max_body_size }
import ./support/clients { sign_in, start_worker }
import ./support/relay { Ports, other_token, patient, with_relay }
import ./support/workloads { Rush, rush, shelve }

const textbook = Book { kind: "book", page_count: 900, body_size: 100_000 }

fn main() {
  with_relay(memory_mib: 512, make_room_for_new_books)
  with_relay(memory_mib: 512, silence: patient, keep_a_quarter)
  with_relay(memory_mib: 512, silence: patient, announce_inputs)
  with_relay(memory_mib: 512, make_room_for_the_largest_bodies)
  with_relay(memory_mib: 512, make_room_before_reading_a_page)
  with_relay(memory_mib: 128, silence: patient, finish_a_book_while_an_input_waits)
}

// Three of these books fit, so the one that was never read leaves room for just the latest two.
fn make_room_for_new_books(ports: Ports) {
  unread = keep_unread(ports, textbook)
  marks = List.filled_by(8, _ => keep_and_read(ports, textbook))
  for mark in marks[..6] { expect_forgotten(ports, mark) }
  for mark in [marks[6], marks[7], unread] { fetch(ports, textbook, mark) }
}

// A quarter of the memory is a little over 67 of these books.
fn keep_a_quarter(ports: Ports) {
  marks = shelve(ports, 220)
  for mark in marks[..152] { expect_forgotten(ports, mark) }
  for mark in marks[152..] { fetch(ports, booklet, mark) }
}

// These inputs never begin to arrive, so they aren't added up.
fn announce_inputs(ports: Ports) {
  marks = shelve(ports, 50)
  var callers = List.filled_by(20, _ => sign_in(ports.callers, other_token))
  for edit caller in callers {
    caller.send("ask big {8 << 20}\n")
    caller.expect_silence(10ms)
  }

  for mark in marks { fetch(ports, booklet, mark) }
}

// The largest input and the largest page each arrive while finished books hold their quarter.
// There's room to read them as it is, but some of the books have to go before the page can be kept.
fn make_room_for_the_largest_bodies(ports: Ports) {
  largest = Book { kind: "largest", page_count: 1, body_size: max_body_size }
  for _ in 0..200 { _ = keep_and_read(ports, booklet) }
  mark = keep_and_close(ports, largest)
  var worker = start_worker(ports, largest.kind, largest.body(0))
  for _ in 0..200 { _ = keep_and_read(ports, booklet) }
  worker.send_pages(largest, 1, 1)
  worker.send("end 1 1\n")
  fetch(ports, largest, mark)
}

// With the unread books beside them, the finished ones leave no room even to read this page. It
// would be skipped, unless some of them went as soon as its line had arrived.
fn make_room_before_reading_a_page(ports: Ports) {
  unread = List.filled_by(100, _ => keep_unread(ports, booklet))
  _ = shelve(ports, 220)
  book = Book { kind: "book", page_count: 1, body_size: 32 << 20, has_input: false }
  var caller = sign_in(ports.callers, other_token)
  caller.send("ask book 0\n")
  write_book(ports, book)
  caller.expect_pages(book)
  for mark in unread { fetch(ports, booklet, mark) }
}

// The input can't be read until the book has gone, and that can't go until its caller has read it.
fn finish_a_book_while_an_input_waits(ports: Ports) {
  book = Book { kind: "book", page_count: 700, body_size: 100_000 }
  var (reader, _) = keep(ports, book)
  write_book(ports, book)
  _ = tasks.all(
    () => {
      _ = tasks.sleep(2s)
      reader.expect_marked_pages(book)
    },
    () => {
      load = Rush { kind: :input, count: 1, body_size: 20 << 20, pieces: 1, gap: 0s }
      rush(ports, load, 10s)
    },
  )
}
