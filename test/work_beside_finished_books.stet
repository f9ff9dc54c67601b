// Fills the memory with finished books, which mustn't cost the relay any work. Then callers pause,
// answers' pages are mixed, a long answer is cut and inputs arrive together.
import ./support/bookmarks { fetch, keep_unread }
import ./support/books { Book, booklet }
import ./support/relay { patient, with_relay }
import ./support/workloads { cut_back, interleave, pause_callers, rush, shelve, twenty_large }

fn main() {
  with_relay(memory_mib: 512, silence: patient, ports => {
    _ = shelve(ports, 220)
    pause_callers(ports, 8, 8 << 20, 5s)
  })

  with_relay(memory_mib: 512, silence: patient, ports => {
    book = Book { kind: "book", page_count: 400, body_size: 2000, has_input: false }
    marks = interleave(ports, book, 600, 20, 8 << 20)
    for mark in marks.last_items(50) { fetch(ports, book, mark) }
  })

  with_relay(memory_mib: 512, silence: patient, ports => {
    _ = shelve(ports, 220)
    cut_back(ports, long_book(400_000), 0)
  })

  with_relay(memory_mib: 128, silence: patient, ports => cut_back(ports, long_book(1_000_000), 0))

  with_relay(memory_mib: 512, silence: patient, ports => {
    unread = keep_unread(ports, booklet)
    _ = shelve(ports, 220)
    rush(ports, twenty_large(:input), 30s)
    fetch(ports, booklet, unread)
  })
}

fn long_book(page_count: Int) -> Book {
  Book { kind: "big", page_count, body_size: 16, has_input: false }
}
