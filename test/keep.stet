// Runs the built relay with kept answers, at the largest sizes and with its memory full of them.
import tasks
import ./support/books { Book, booklet, max_body_size, typo }
import ./support/clients { ready_worker, start_worker, with_caller }
import ./support/kept {
  expect_forgotten, fetch, keep, keep_and_close, keep_and_read, keep_unread, write_book,
}
import ./support/relay { Ports, with_relay }

const leaflet = Book { kind: "book", page_count: 1, body_size: 8 }
const textbook = Book { kind: "book", page_count: 900, body_size: 100_000 }

fn main() {
  with_relay(ports => {
    take_over_from_a_stuck_caller(ports)
    come_back_later(ports, Book { kind: "largest", page_count: 32, body_size: max_body_size })
    come_back_later(ports, Book { kind: "longest", page_count: 1_000_000, body_size: 16 })
  })

  with_relay(make_places)
  with_relay(memory_mib: 512, make_room_for_new_books)
  with_relay(memory_mib: 512, make_room_for_the_largest_bodies)
  with_relay(memory_mib: 512, make_no_place_for_a_refused_question)
  with_relay(memory_mib: 128, come_back_after_a_shortage)
}

fn take_over_from_a_stuck_caller(ports: Ports) {
  book = Book { kind: "book", page_count: 1, body_size: max_body_size }
  var (stuck, mark) = keep(ports, book)
  write_book(ports, book)
  stuck.expect_marked("page 1 {book.body_size}")
  :whole(_) = tasks.within(30s, () => fetch(ports, book, mark)) else panic("the rejoin had to wait")

  // It's reset long before a caller that has only stopped reading would be.
  _ = tasks.sleep(3s)
  _ = stuck.connection.read_exact(book.body_size) catch _ { return }
  panic("the stuck connection was left open")
}

fn come_back_later(ports: Ports, book: Book) {
  mark = keep_unread(ports, book)
  fetch(ports, book, mark)
  with_caller(ports, caller => {
    caller.send("forget {mark}\n")
    caller.expect_message("forgotten")
  })
}

// On a real clock these books end a fraction of a millisecond apart, and still go in that order.
fn make_places(ports: Ports) {
  marks = List.filled_by(1000, _ => keep_and_read(ports, leaflet))
  for mark in marks[..500] {
    _ = keep_and_read(ports, leaflet)
    expect_forgotten(ports, mark)
  }

  _ = tasks.map_index(10, _ => keep_and_close(ports, leaflet))
  _ = keep_and_close(ports, Book { kind: "largest", page_count: 1, body_size: max_body_size })
  for mark in marks[500..511] { expect_forgotten(ports, mark) }
  for mark in marks[511..] { fetch(ports, leaflet, mark) }
}

// The typos fill both their owner's last places and the quarter that waiting questions may have.
fn make_no_place_for_a_refused_question(ports: Ports) {
  marks = List.filled_by(872, _ => keep_and_read(ports, leaflet))
  var worker = ready_worker(ports, "book")
  var typos = List.filled_by(128, _ => keep(ports, typo))
  with_caller(ports, caller => {
    caller.send("keep typo 1\nx")
    caller.expect_message("failed relay-full")
  })

  fetch(ports, leaflet, marks[0])
  with_caller(ports, caller => {
    caller.send("keep book 0\n")
    caller.expect_marked("kept")
    worker.expect_message("start 1 0")
  })

  expect_forgotten(ports, marks[1])
  for mark in [marks[0], marks[2]] { fetch(ports, leaflet, mark) }
  for edit waiting in typos { waiting.0.expect_silence(1ms) }
}

// Three of these books fit, so the one that was never read leaves room for just the latest two.
fn make_room_for_new_books(ports: Ports) {
  unread = keep_unread(ports, textbook)
  marks = List.filled_by(8, _ => keep_and_read(ports, textbook))
  for mark in marks[..6] { expect_forgotten(ports, mark) }
  for mark in [marks[6], marks[7], unread] { fetch(ports, textbook, mark) }
}

// The memory is so full of finished books that these couldn't even be read.
fn make_room_for_the_largest_bodies(ports: Ports) {
  largest = Book { kind: "largest", page_count: 1, body_size: max_body_size }
  for _ in 0..200 { _ = keep_and_read(ports, booklet) }
  mark = keep_and_close(ports, largest)
  var worker = start_worker(ports, largest.kind, largest.body(0))
  for _ in 0..200 { _ = keep_and_read(ports, booklet) }
  worker.send_pages(largest, 1, 1)
  worker.send("end 1 1\n")
  fetch(ports, largest, mark)
}

// Each of these answers sends a restart point, and the later ones fail for lack of memory. Between
// them, those points would be enough to stop the relay from making any change at all.
fn come_back_after_a_shortage(ports: Ports) {
  unread = Book { kind: "unread", page_count: 700, body_size: 100_000 }
  mark = keep_unread(ports, unread)
  book = Book { kind: "book", page_count: 1, body_size: 8 }
  var workers = List.filled_by(400, _ => {
    _ = keep_and_close(ports, book)
    var worker = start_worker(ports, "book", book.body(0))
    worker.send_pages(book, 1, 1)
    worker
  })

  for edit worker in workers {
    worker.send(concat(["point 1 1 {unread.body_size}\n", unread.body(1)]))
    _ = tasks.sleep(1ms)
  }

  workers[399].expect_message("stop 1")
  fetch(ports, unread, mark)
}
