// Runs the built relay with its memory full of finished books, which mustn't cost it any work.
import ./harness { Book, with_memory }
import ./kept { fetch }
import ./loads { booklet, shelve }

fn main() {
  ports = harness.read_ports()
  with_memory(ports, 512, () => {
    _ = shelve(ports, 220)
    loads.pause_callers(ports, 8, 8 << 20, 5s)
  })

  with_memory(ports, 512, () => {
    book = Book { kind: "book", page_count: 400, body_size: 2000, has_input: false }
    marks = loads.interleave(ports, book, 600, 20, 8 << 20)
    for mark in marks.last_items(50) { fetch(ports, book, mark) }
  })

  with_memory(ports, 512, () => {
    _ = shelve(ports, 220)
    loads.cut_back(ports, long_book(400_000), 0)
  })

  with_memory(ports, 128, () => loads.cut_back(ports, long_book(1_000_000), 0))

  with_memory(ports, 512, () => {
    unread = kept.keep_unread(ports, booklet)
    _ = shelve(ports, 220)
    loads.rush(ports, loads.twenty_large(:input), 30s)
    fetch(ports, booklet, unread)
  })
}

fn long_book(page_count: Int) -> Book {
  Book { kind: "big", page_count, body_size: 16, has_input: false }
}
