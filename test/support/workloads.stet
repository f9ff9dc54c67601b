// Work that has to finish however many finished books the relay holds.
import tasks
import ./bookmarks { keep, keep_and_close, keep_and_read, write_book }
import ./books { Book, booklet }
import ./clients { Client, ready_worker, sign_in, start_worker, with_caller }
import ./relay { Ports, caller_token, other_token }

// Leaves this many finished books, and returns their bookmarks.
pub fn shelve(ports: Ports, count: Size) -> List<Text> {
  List.filled_by(count, _ => keep_and_read(ports, booklet))
}

// A worker sends the book and is lost. The next repeats `repeats` pages, and ends with another.
pub fn cut_back(ports: Ports, book: Book, repeats: Size) {
  mark = keep_and_close(ports, book)
  var first = start_worker(ports, book.kind)
  first.send_pages(book, 1, book.page_count)
  first.leave_once_heard()

  var second = start_worker(ports, book.kind)
  second.send_pages(book, 1, repeats)
  second.send("page 1 {repeats + 1} 5\notherend 1 {repeats + 1}\n")
  second.leave_once_heard()

  with_caller(ports, caller => {
    caller.send("rejoin {mark}\n")
    caller.expect_message("kept {mark}")
    for number in 1..=repeats {
      caller.expect_marked("page {number} {book.body_size}", book.body(number))
    }

    caller.expect_marked("page {repeats + 1} 5", "other")
    caller.expect_marked("done {repeats + 1}")
  })
}

// Keeps `count` of this book. Another owner's answer gets a page for each `stride` of theirs, and
// then a restart point and a last page. Returns the books' bookmarks.
pub fn interleave(
  ports: Ports,
  book: Book,
  count: Size,
  stride: Size,
  point_size: Size,
) -> List<Text> {
  var caller = sign_in(ports.callers, other_token)
  caller.send("ask long 0\n")
  var worker = start_worker(ports, "long")

  var marks = List<Text>(), last = 0
  for _ in 0..count {
    var (reader, mark) = keep(ports, book)
    var writer = start_worker(ports, book.kind)
    for first in 1..=book.page_count by stride {
      writer.send_pages(book, first, first + stride - 1)
      for number in first..first + stride {
        page = book.body(number)
        reader.expect_marked("page {number} {page.size}", page)
      }

      last += 1
      worker.send_pages(book, last, last)
      caller.expect_message("page {last} {book.body_size}", book.body(last))
    }

    writer.send("end 1 {book.page_count}\n")
    reader.expect_marked("done {book.page_count}")
    marks.push(mark)
  }

  worker.send("point 1 {last} {point_size}\n")
  worker.send(List.filled(point_size, u8('s')))
  last += 1
  worker.send_pages(book, last, last)
  worker.send("end 1 {last}\n")
  caller.expect_message("page {last} {book.body_size}", book.body(last))
  caller.expect_message("done {last}")
  marks
}

// A worker with one thread sends a page of the book for each `step` bytes of its order that it has
// read. With a `point_size`, it has taken over after page 1, from a worker that sent two.
pub fn lay_out_while_reading(ports: Ports, book: Book, step: Size, point_size: Size? = none) {
  input = List.filled(book.page_count * step - (point_size else 0), u8('i'))
  after = if point_size is none { 0 } else { 1 }
  var caller = sign_in(ports.callers, caller_token)
  caller.send(concat(["ask {book.kind} {input.size}\n", input]))
  var order = "start 1 {input.size}"
  if point_size is some(size) {
    var first = start_worker(ports, book.kind, input)
    first.send_pages(book, 1, 1)
    first.send(concat(["point 1 1 {size}\n", List.filled(size, u8('i'))]))
    first.send_pages(book, 2, 2)
    first.close()

    order = "resume 1 1 {input.size} {size}"
  }

  last = after + book.page_count
  _ = tasks.all(
    () => caller.expect_pages(Book { ..book, page_count: last }),
    () => {
      var worker = ready_worker(ports, book.kind)
      worker.expect_message(order)
      piece = List.filled(step, u8('i'))
      for number in after + 1..=last {
        if worker.connection.read_exact(step) != piece { panic("the order was damaged") }
        worker.send_pages(book, number, number)
      }

      worker.send("end 1 {last}\n")
    },
  )
}

// Each of these callers is sent a one-page book at the same time, and reads nothing for a while.
pub fn pause_callers(ports: Ports, count: Size, page_size: Size, pause: Duration) {
  book = Book { kind: "big", page_count: 1, body_size: page_size, has_input: false }
  _ = tasks.map_index(count, _ => {
    var caller = sign_in(ports.callers, other_token)
    caller.send("ask big 0\n")
    write_book(ports, book)
    _ = tasks.sleep(pause)
    caller.expect_pages(book)
  })
}

pub type BodyKind = input | page

// Bodies that all arrive together, each in equal pieces with a gap after each but the last.
pub data Rush { kind: BodyKind, count: Size, body_size: Size, pieces: Size, gap: Duration }

pub fn twenty_large(kind: BodyKind) -> Rush {
  Rush { kind, count: 20, body_size: 8 << 20, pieces: 100, gap: 100ms }
}

pub fn rush(ports: Ports, load: Rush, time_limit: Duration) {
  book = Book { kind: "big", page_count: 1, body_size: load.body_size }
  :whole(_) = tasks.within(1s + time_limit, () => tasks.map_index(load.count, _ => {
    var caller = sign_in(ports.callers, other_token)
    var worker = ready_worker(ports, "big")
    _ = tasks.sleep(1s)  // By then they've all been welcomed.
    match load.kind {
      :input => {
        caller.send("ask big {load.body_size}\n")
        trickle(edit caller, book.input(), load)
        worker.expect_message("start 1 {load.body_size}", book.input())
        worker.send("end 1 0\n")
        caller.expect_message("done 0")
      }
      :page => {
        caller.send("ask big 0\n")
        worker.expect_message("start 1 0")
        worker.send("page 1 1 {load.body_size}\n")
        trickle(edit worker, book.body(1), load)
        worker.send("end 1 1\n")
        caller.expect_pages(book)
      }
    }
  })) else panic("the bodies took too long")
}

fn trickle(edit client: Client, body: [u8], load: Rush) {
  for n in 0..load.pieces {
    if n > 0 { _ = tasks.sleep(load.gap) }
    client.send(body[n * body.size / load.pieces..(n + 1) * body.size / load.pieces])
  }
}

// Each of these workers stops for 2 s partway through a page of a kept answer.
pub fn stall_workers(ports: Ports, count: Size, page_size: Size, sent: Size) {
  book = Book { kind: "stalled", page_count: 1, body_size: page_size, has_input: false }
  var workers = List.filled_by(count, _ => {
    _ = keep_and_close(ports, book)
    start_worker(ports, book.kind)
  })

  for edit worker in workers {
    worker.send(concat(["page 1 1 {page_size}\n", book.body(1)[..sent]]))
  }

  _ = tasks.sleep(2s)
  for edit worker in workers {
    worker.send(concat([book.body(1)[sent..], "end 1 1\n"]))
    worker.leave_once_heard()
  }
}
