// Rejoins kept answers of the largest sizes, and fills an owner's thousand places.
import tasks
import ./support/bookmarks {
  expect_forgotten, fetch, keep, keep_and_close, keep_and_read, keep_unread, write_book,
}
import ./support/books { Book, max_body_size, typo }
import ./support/clients { Client, ready_worker, start_worker, with_caller }
import ./support/relay { Ports, with_relay }

const leaflet = Book { kind: "book", page_count: 1, body_size: 8 }

fn main() {
  with_relay(ports => {
    take_over_from_a_stuck_caller(ports)
    come_back_later(ports, Book { kind: "largest", page_count: 32, body_size: max_body_size })
    come_back_later(ports, Book { kind: "longest", page_count: 1_000_000, body_size: 16 })
  })

  with_relay(read_pages_of_awkward_sizes)
  with_relay(make_places)
  with_relay(memory_mib: 512, make_no_place_for_a_refused_question)
}

fn take_over_from_a_stuck_caller(ports: Ports) {
  book = Book { kind: "book", page_count: 1, body_size: max_body_size }
  var (stuck, mark) = keep(ports, book)
  write_book(ports, book)
  stuck.expect_marked("page 1 {book.body_size}")
  :whole(_) = tasks.within(30s, () => fetch(ports, book, mark)) else panic("the rejoin had to wait")

  // It's reset long before a caller that has only stopped reading would be.
  _ = tasks.sleep(3s)
  _ = stuck.connection.read_exact(book.body_size) catch _ { return }
  panic("the stuck connection was left open")
}

fn come_back_later(ports: Ports, book: Book) {
  mark = keep_unread(ports, book)
  fetch(ports, book, mark)
  with_caller(ports, caller => {
    caller.send("forget {mark}\n")
    caller.expect_message("forgotten")
  })
}

// The relay sends a page in pieces of 64 KiB, and these sizes are on both sides of that.
fn read_pages_of_awkward_sizes(ports: Ports) {
  sizes = [0, 65_535, 65_536, 65_537, 0, 131_072]
  pages = sizes.map(size => List.filled_by(size, offset => u8(offset % 251)))
  var (caller, mark) = keep(ports, Book { ..leaflet, has_input: false })
  var worker = start_worker(ports, leaflet.kind)
  for index, page in pages {
    worker.send(concat(["page 1 {index + 1} {page.size}\n", page]))
  }

  worker.send("end 1 6\n")
  expect_whole(edit caller, pages)
  with_caller(ports, second => {
    second.send("rejoin {mark}\n")
    second.expect_message("kept {mark}")
    expect_whole(edit second, pages)
  })
}

fn expect_whole(edit caller: Client, pages: [List<u8>]) {
  for index, page in pages { caller.expect_marked("page {index + 1} {page.size}", page) }
  caller.expect_marked("done {pages.size}")
}

// On a real clock these books end a fraction of a millisecond apart, and still go in that order.
fn make_places(ports: Ports) {
  marks = List.filled_by(1000, _ => keep_and_read(ports, leaflet))
  for mark in marks[..500] {
    _ = keep_and_read(ports, leaflet)
    expect_forgotten(ports, mark)
  }

  _ = tasks.map_index(10, _ => keep_and_close(ports, leaflet))
  _ = keep_and_close(ports, Book { kind: "largest", page_count: 1, body_size: max_body_size })
  for mark in marks[500..511] { expect_forgotten(ports, mark) }
  for mark in marks[511..] { fetch(ports, leaflet, mark) }
}

// The typos fill both their owner's last places and the quarter that waiting questions may have.
fn make_no_place_for_a_refused_question(ports: Ports) {
  marks = List.filled_by(872, _ => keep_and_read(ports, leaflet))
  var worker = ready_worker(ports, "book")
  var typos = List.filled_by(128, _ => keep(ports, typo))
  with_caller(ports, caller => {
    caller.send("keep typo 1\nx")
    caller.expect_message("failed relay-full")
  })

  fetch(ports, leaflet, marks[0])
  with_caller(ports, caller => {
    caller.send("keep book 0\n")
    caller.expect_marked("kept")
    worker.expect_message("start 1 0")
  })

  expect_forgotten(ports, marks[1])
  for mark in [marks[0], marks[2]] { fetch(ports, leaflet, mark) }
  for edit waiting in typos { waiting.0.expect_silence(1ms) }
}
