// Whole answers to `ask`, which lose a worker or run past a limit.
import tasks
import ./books { Book }
import ./clients { ready_worker, start_worker, with_caller }
import ./relay { Ports }

// One worker dies halfway through a page near the book's end, and another finishes the book.
pub fn fail_over(ports: Ports, book: Book) {
  point = book.page_count / 2
  torn_page = book.page_count - 1
  _ = tasks.all(
    () => read_book(ports, book),
    () => {
      var first = start_worker(ports, book.kind, book.body(0))
      first.send_pages(book, 1, point)
      first.send("point 1 {point} {book.body_size}\n")
      first.send(book.body(point))
      first.send_pages(book, point + 1, torn_page - 1)
      first.send("page 1 {torn_page} {book.body_size}\n")
      first.send(List.filled(book.body_size / 2, u8('?')))
      first.close()

      var second = ready_worker(ports, book.kind)
      order = "resume 1 {point} {book.body_size} {book.body_size}"
      second.expect_message(order, book.body(0) + book.body(point))
      second.send_pages(book, point + 1, book.page_count)
      second.send("end 1 {book.page_count}\n")
    },
  )
}

fn read_book(ports: Ports, book: Book) {
  with_caller(ports, caller => {
    caller.send("ask {book.kind} {book.body_size}\n")
    caller.send(book.body(0))
    caller.expect_pages(book)
  })
}

// A worker sends more than the relay will keep. The answer fails after a whole page, and both sides
// are told.
pub fn overrun(ports: Ports, book: Book, reason: Str, fewest_pages: Int) {
  _ = tasks.all(
    () => with_caller(ports, caller => {
      caller.send("ask {book.kind} 0\n")
      var received = 0
      while caller.connection.peek(4) == "page".bytes {
        received += 1
        caller.expect_message("page {received} {book.body_size}", book.body(received))
      }

      caller.expect_message("failed {reason}")
      if received < fewest_pages { panic("{book.kind} failed after only {received} pages") }
    }),
    () => {
      var worker = start_worker(ports, book.kind)
      worker.send_pages(book, 1, book.page_count)
      worker.expect_message("stop 1")
    },
  )
}
