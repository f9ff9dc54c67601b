// Plays the callers of kept answers, whose lines end in bookmarks.
import server/scenarios { close, start, write_bytes }
import ../../bookmark
import ./clients { begin_run, caller_token, receive, send, send_last }

// What a caller got, with the last word taken off each line that has a bookmark.
pub data Marked { text: Text = "", bookmarks: List<Text> = [] }

// Expects a bookmark on every line, but for `welcome`.
pub fn unmark(received: Str) -> Marked {
  var marked = Marked {}, rest = received.trim_prefix("welcome\n")
  while not rest.is_empty() {
    (line, after) = rest.cut('\n')
    (start, last) = line.cut_last(' ')
    mark = last else panic("no bookmark in {line}")
    expect bookmark.parse(mark) is not none
    size = if start.words().list() is ["page", _, digits] { digits.to_int() else 0 } else { 0 }
    rest = after else panic("half a line")
    marked.text.add("{start}\n{rest[..size]}")
    marked.bookmarks.push(mark)
    rest = rest[size..]
  }

  marked
}

// Returns the first bookmark.
pub fn keep(caller: Str, token: Str = caller_token) -> Text {
  reply = unmark(send(caller, "hello {token}\nkeep book 2\nin"))
  expect reply.text == "kept\n"
  reply.bookmarks[0]
}

// Has "a" send three pages of a kept answer to "caller", and the point P after the first. Returns
// the bookmark for each number of pages.
pub fn begin_kept() -> List<Text> {
  first = keep("caller")
  reply = unmark(begin_run("page 1 1 3\nonepoint 1 1 1\nPpage 1 2 3\ntwopage 1 3 5\nthree"))
  expect reply.text == "page 1 3\nonepage 2 3\ntwopage 3 5\nthree"
  [first] + reply.bookmarks
}

// Has "a" give a kept question one page as this run, end the run and say that it's ready again.
// Returns the first bookmark, and leaves the rest unread.
pub fn finish_kept(
  caller: Str,
  run: Int,
  page: Str = "one",
  token: Str = caller_token,
  is_rejected: Bool = false,
) -> Text {
  mark = keep(caller, token)
  expect receive("a") == "start {run} 2\nin"
  ending = if is_rejected { "bad-input {run}" } else { "end {run} 1" }

  // If this waited a second for a reply, as `tell` does, a thousand books would outlast --keep.
  reply = write_bytes("a", "page {run} 1 {page.size}\n{page}{ending}\nready book v1\n", 100ms)
  expect reply.bytes().is_empty()
  mark
}

pub const whole_book = "page 1 3\nonedone 1\n"
const rejected_book = "page 1 3\nonefailed bad-input\n"

// Finishes a kept answer, whose caller reads it to its end and closes.
pub fn read_kept(run: Int, token: Str = caller_token, is_rejected: Bool = false) -> Text {
  mark = finish_kept("reader", run, token: token, is_rejected: is_rejected)
  expect unmark(send_last("reader", "")).text
    == if is_rejected { rejected_book } else { whole_book }
  close("reader")
  mark
}

// Rejoins on a new connection, and returns what comes after `kept`.
pub fn rejoin(connection: Str, mark: Str) -> Marked {
  reply = send(connection, "hello {caller_token}\nrejoin {mark}\n")
  unmark(reply.strip_prefix("welcome\nkept {mark}\n") else panic("the reply was {reply}"))
}

// Rejoins, and closes the connection once it has gone quiet.
pub fn fetch(mark: Str) -> Marked {
  marked = rejoin("fetcher", mark)
  close("fetcher")
  marked
}

pub fn forget(mark: Str, token: Str = caller_token) {
  expect send_last("forgetter", "hello {token}\nforget {mark}\n") == "welcome\nforgotten\n"
  close("forgetter")
}

pub fn expect_unknown(message: Str, token: Str = caller_token) {
  expect send_last("stranger", "hello {token}\n{message}\n") == "welcome\nfailed unknown-answer\n"
  close("stranger")
}
