// What the scripts do with kept answers.
import tasks
import server/listener { Connection }
import ./books { Book }
import ./clients { Client, expect_message, send_pages, sign_in, with_client }
import ./relay { Ports, caller_token, worker_token }

// Returns the connection, and the answer's first bookmark.
pub fn keep(ports: Ports, book: Book) -> (Client, Text) {
  var caller = sign_in(ports.callers, caller_token)
  caller.connection.send("keep {book.kind} {book.input().size}\n")
  caller.connection.send(book.input())
  mark = expect_marked(edit caller.connection, "kept", [])
  (caller, mark)
}

pub fn keep_and_close(ports: Ports, book: Book) -> Text {
  (_, mark) = keep(ports, book)
  mark
}

pub fn keep_unread(ports: Ports, book: Book) -> Text {
  mark = keep_and_close(ports, book)
  write_book(ports, book)
  mark
}

pub fn keep_and_read(ports: Ports, book: Book) -> Text {
  var (caller, mark) = keep(ports, book)
  _ = tasks.all(
    () => expect_marked_pages(edit caller.connection, book),
    () => write_book(ports, book),
  )
  mark
}

pub fn write_book(ports: Ports, book: Book) {
  with_client(ports.workers, worker_token, worker => {
    worker.send("ready {book.kind} v1\n")
    expect_message(edit worker, "start 1 {book.input().size}", book.input())
    send_pages(edit worker, book, 1, book.page_count)

    // The refusal shows that the relay has heard all that came before.
    worker.send("end 1 {book.page_count}\ngoodbye\n")
    expect_message(edit worker, "failed bad-message", [])
  })
}

pub fn fetch(ports: Ports, book: Book, mark: Str) {
  with_client(ports.callers, caller_token, caller => {
    caller.send("rejoin {mark}\n")
    expect_message(edit caller, "kept {mark}", [])
    expect_marked_pages(edit caller, book)
  })
}

pub fn expect_forgotten(ports: Ports, mark: Str) {
  with_client(ports.callers, caller_token, caller => {
    caller.send("rejoin {mark}\n")
    expect_message(edit caller, "failed unknown-answer", [])
  })
}

pub fn expect_marked_pages(edit caller: Connection, book: Book) {
  for number in 1..=book.page_count {
    _ = expect_marked(edit caller, "page {number} {book.body_size}", book.body(number))
  }

  _ = expect_marked(edit caller, "done {book.page_count}", [])
}

// Returns the line's bookmark.
pub fn expect_marked(edit connection: Connection, line: Str, body: [u8]) -> Text {
  received = connection.read_line(1024).utf8_lossy()
  mark = received.strip_prefix("{line} ") else panic("expected {line}, but got {received}")
  if connection.read_exact(body.size) != body { panic("the wrong body came after {line}") }
  mark
}
