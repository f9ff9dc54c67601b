// Work that has to finish however many finished books the relay holds.
import ./harness { Book, Ports, expect_message, send_pages, with_client, worker_token }
import ./kept { expect_marked, keep_and_close, keep_and_read }

pub const booklet = Book { kind: "booklet", page_count: 20, body_size: 100_000, has_input: false }

// Leaves this many finished books, and returns their bookmarks.
pub fn shelve(ports: Ports, count: Size) -> List<Text> {
  List.filled_by(count, _ => keep_and_read(ports, booklet))
}

// A worker sends the book and is lost. The next repeats `repeats` pages, and ends with another.
pub fn cut_back(ports: Ports, book: Book, repeats: Size) {
  mark = keep_and_close(ports, book)
  with_client(ports.workers, worker_token, first => {
    first.send("ready {book.kind} v1\n")
    expect_message(edit first, "start 1 0", [])
    send_pages(edit first, book, 1, book.page_count)
    first.send("goodbye\n")
    expect_message(edit first, "failed bad-message", [])
  })

  with_client(ports.workers, worker_token, second => {
    second.send("ready {book.kind} v1\n")
    expect_message(edit second, "start 1 0", [])
    send_pages(edit second, book, 1, repeats)
    second.send("page 1 {repeats + 1} 5\notherend 1 {repeats + 1}\ngoodbye\n")
    expect_message(edit second, "failed bad-message", [])
  })

  with_client(ports.callers, harness.caller_token, caller => {
    caller.send("rejoin {mark}\n")
    expect_message(edit caller, "kept {mark}", [])
    for number in 1..=repeats {
      _ = expect_marked(edit caller, "page {number} {book.body_size}", book.body(number))
    }

    _ = expect_marked(edit caller, "page {repeats + 1} 5", "other")
    _ = expect_marked(edit caller, "done {repeats + 1}", [])
  })
}
