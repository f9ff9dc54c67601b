// Keeps answers, and comes back to them by their bookmarks.
import tasks
import ./books { Book }
import ./clients { Client, sign_in, start_worker, with_caller }
import ./relay { Ports, caller_token }

// Returns the connection, and the answer's first bookmark.
pub fn keep(ports: Ports, book: Book) -> (Client, Text) {
  var caller = sign_in(ports.callers, caller_token)
  caller.send("keep {book.kind} {book.input().size}\n")
  caller.send(book.input())
  mark = caller.expect_marked("kept")
  (caller, mark)
}

pub fn keep_and_close(ports: Ports, book: Book) -> Text {
  (_, mark) = keep(ports, book)
  mark
}

pub fn keep_unread(ports: Ports, book: Book) -> Text {
  mark = keep_and_close(ports, book)
  write_book(ports, book)
  mark
}

pub fn keep_and_read(ports: Ports, book: Book) -> Text {
  var (caller, mark) = keep(ports, book)
  _ = tasks.all(() => caller.expect_marked_pages(book), () => write_book(ports, book))
  mark
}

pub fn write_book(ports: Ports, book: Book) {
  var worker = start_worker(ports, book.kind, book.input())
  worker.send_pages(book, 1, book.page_count)
  worker.send("end 1 {book.page_count}\n")
  worker.leave_once_heard()
}

pub fn fetch(ports: Ports, book: Book, mark: Str) {
  with_caller(ports, caller => {
    caller.send("rejoin {mark}\n")
    caller.expect_message("kept {mark}")
    caller.expect_marked_pages(book)
  })
}

pub fn expect_forgotten(ports: Ports, mark: Str) {
  with_caller(ports, caller => {
    caller.send("rejoin {mark}\n")
    caller.expect_message("failed unknown-answer")
  })
}
