// An owner's thousand places, and which of its finished books gives up its place to a question.
import tasks
import server/scenarios { close }
import ../main { with_patient_relay, with_relay }
import ./support/bookmarks { expect_unknown, fetch, keep, read_kept, unmark, whole_book }
import ./support/clients {
  add_worker, ask, caller_token, other_token, receive, receive_within, send, send_last, tell,
}

// Reads a kept book for each of these runs. Returns their bookmarks.
fn read_books(first_run: Int, last_run: Int) -> List<Text> {
  List.filled_by(last_run - first_run + 1, n => read_kept(first_run + n))
}

// Connects "a", and gives the caller a thousand finished books. Returns their bookmarks.
fn fill_up() -> List<Text> {
  expect add_worker("a") == ""
  read_books(1, 1000)
}

fn expect_gone(marks: [Text]) {
  for mark in marks { expect_unknown("rejoin {mark}") }
}

fn expect_there(marks: [Text]) {
  for mark in marks { expect fetch(mark).text == whole_book }
}

fn expect_too_many() {
  for verb in ["keep", "ask"] {
    expect send_last("extra", "hello {caller_token}\n{verb} book 0\n")
      == "welcome\nfailed too-many-questions\n"
    close("extra")
  }
}

test "a token's owner may have a thousand questions open, whatever others have" with scenarios {
  with_relay(() => {
    _ = tasks.map_index(1000, n => ask("caller{n}"))
    expect send_last("extra", "hello {caller_token}\nask book 0\n")
      == "welcome\nfailed too-many-questions\n"
    ask("other", token: other_token)
    close("caller0")
    ask("next")
  })
}

test "a full owner's question takes the place of its oldest finished book" with scenarios {
  with_relay(() => {
    books = fill_up()
    _ = keep("caller")
    expect receive("a") == "start 1001 2\nin"
    expect_gone([books[0]])
    expect_there([books[1], books[999]])
  })
}

test "a book that's fetched goes to the back, and none goes while there's a place" with scenarios {
  with_relay(() => {
    books = fill_up()
    expect_there([books[0]])
    ask("asker", "")
    expect receive("a") == "start 1001 0\n"
    tell("a", "end 1001 0\n")
    expect send_last("asker", "") == "done 0\n"
    close("asker")
    _ = keep("caller")
    expect_gone([books[1]])
    expect_there([books[0], books[2]])
  })
}

test "a book that failed gives up its place too" with scenarios {
  with_relay(() => {
    expect add_worker("a") == ""
    books = [read_kept(1, is_rejected: true)] + read_books(2, 1000)
    _ = keep("caller")
    expect_gone([books[0]])
    expect_there([books[1]])
  })
}

test "making a place costs another owner nothing" with scenarios {
  with_relay(() => {
    expect add_worker("a") == ""
    others = read_kept(1, other_token)
    books = read_books(2, 1001)
    _ = keep("other", other_token)
    _ = keep("caller")
    expect_gone([books[0]])
    expect_there([books[1]])
    expect unmark(send_last("owner", "hello {other_token}\nrejoin {others}\n")).text
      == "kept\n{whole_book}"
  })
}

test "ten questions at the same time take ten places" with scenarios {
  with_relay(() => {
    books = fill_up()
    replies = tasks.map_index(10, n => send("caller{n}", "hello {caller_token}\nkeep book 0\n"))
    for reply in replies { expect unmark(reply).text == "kept\n" }
    expect_gone(books[..10])
    expect_there([books[10]])
  })
}

test "questions that are waiting never give up their places" with scenarios {
  with_relay(() => {
    replies = tasks.map_index(1000, n => send("caller{n}", "hello {caller_token}\nkeep book 0\n"))
    for reply in replies { expect unmark(reply).text == "kept\n" }
    expect_too_many()
    _ = tasks.map_index(1000, n => { expect receive_within("caller{n}", 1s) == "" })
  })
}

// This is rule 12 of NOTES.md.
test "a finished book keeps its place until its ending has been sent" with scenarios {
  with_patient_relay(() => {
    unread = keep("caller")
    close("caller")
    expect add_worker("a") == "start 1 2\nin"
    tell("a", "page 1 1 3\noneend 1 1\nready book v1\n")
    newer = read_kept(2)
    _ = tasks.map_index(999, n => keep("caller{n}"))
    expect_gone([newer])
    expect_too_many()

    expect_there([unread])
    _ = keep("caller")
    expect_gone([unread])
  })
}
