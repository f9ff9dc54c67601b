// These tests run the real main on a simulated network and clock, and play its callers and workers.
import runtime
import tasks
import server/scenarios {
  checkpoint, close, run_command, send_sigterm, start, wait, write_bytes_until,
}
import ./scenes/support/bookmarks {
  begin_kept, expect_unknown, fetch, finish_kept, keep, read_kept, rejoin, unmark, whole_book,
}
import ./scenes/support/clients {
  add_worker, ask, begin_answer, blurt, caller_token, first_two_pages, large_body, other_token,
  receive, receive_within, resume_at_point, send, send_last, tell, with_one_point, worker_port,
  worker_token,
}

pub const relay_settings: List<Text> = [
  "CALLER_TOKENS=press:{caller_token},school:{other_token}",
  "WORKER_TOKENS=layout:{worker_token}",
  "--callers=127.0.0.1:8090",
  "--workers=127.0.0.1:{worker_port}",
]

pub fn with_relay(scenario: fn()) { scenarios.run(main, settings: relay_settings, scenario) }

// For a long scene, whose workers would otherwise have to keep saying that they're alive.
pub fn with_patient_relay(scenario: fn()) {
  scenarios.run(main, settings: relay_settings + ["--silence=1h"], scenario)
}

pub fn with_brief_keep(scenario: fn()) {
  scenarios.run(main, settings: relay_settings + ["--keep=3s"], scenario)
}

test "--silence sets how long a worker may be silent, and can't be 0" with scenarios {
  with_relay(() => {
    addresses = "--callers=127.0.0.1:8090 --workers=127.0.0.1:{worker_port}"
    start("{addresses} --silence=2m".words().map(word => copy word))
    _ = add_worker("a")
    wait(118s)
    expect receive("a") == ""
    wait(2s)
    expect send_last("a", "") == "failed timed-out\n"
    send_sigterm()
    expect run_command("{addresses} --silence=0s").exit_code == 2
  })
}

test "a shutdown tells both sides, and doesn't wait for the answer" with scenarios {
  with_relay(() => {
    begin_answer("page 1 1 1\na")
    since = checkpoint()
    send_sigterm()
    expect since.exit_codes() == [0]
    expect checkpoint().at - since.at < 3000
    expect send_last("caller", "") == "failed shutting-down\n"
    expect send_last("a", "").ends_with("failed shutting-down\n")
  })
}

test "a worker that hangs while it's sent its input or its point is replaced as soon as a silent one"
    with scenarios {
  with_relay(() => {
    (input, state) = each((large_body, "P"), ("in", large_body))
    ask("caller", input)
    _ = add_worker("a")
    tell("a", "page 1 1 1\napoint 1 1 {state.size}\n{state}page 1 2 1\nb")
    _ = add_worker("hung")
    close("a")
    wait(25s)
    expect add_worker("b") == ""
    wait(6s)
    expect receive("b") == "resume 1 1 {input.size} {state.size}\n{input}{state}"
  })
}

const large_order = "start 1 {large_body.size}\n{large_body}"

// Leaves "a" with most of its order still to be sent.
fn begin_large_order() {
  expect add_worker("a") == ""
  ask("caller", large_body)
}

test "a worker can finish before it has read its order, and its next order comes after that one"
    with scenarios {
  with_relay(() => {
    begin_large_order()
    begun = blurt("a", "page 1 1 3\noneend 1 1\nready book v1\n")
    expect send_last("caller", "") == "page 1 3\nonedone 1\n"
    ask("second", "other")
    expect begun + receive("a") == "{large_order}start 2 5\nother"
  })
}

test "the pages of a worker that stops reading its order stay" with scenarios {
  with_relay(() => {
    begin_large_order()
    _ = blurt("a", with_one_point + each("", "page 1 3 2\nc"))
    wait(25s)
    expect add_worker("b") == ""
    wait(6s)
    expect receive("b") == "resume 1 1 {large_body.size} 1\n{large_body}P"
    expect receive("caller") == first_two_pages
    expect send_last("a", "") == ""
  })
}

test "a message during an order restarts a worker's time" with scenarios {
  with_relay(() => {
    expect add_worker("a") == ""
    wait(25s)
    ask("caller", large_body)
    begun = blurt("a", "alive\n")
    wait(20s)
    expect begun + receive("a") == large_order
    wait(28s)
    tell("a", "end 1 0\n")
    expect send_last("caller", "") == "done 0\n"
  })
}

test "a refusal never lands inside an order" with scenarios {
  with_relay(() => {
    begin_large_order()
    begun = blurt("a", "hurry\n")
    wait(2s)
    expect begun + send_last("a", "") == "{large_order}failed bad-message\n"
  })
}

test "a shutdown waits for a worker to read the order that it's partway through" with scenarios {
  with_relay(() => {
    begin_large_order()
    (_, received) = tasks.all(send_sigterm, () => {
      wait(2s)
      send_last("a", "")
    })

    expect received.trim_suffix("failed shutting-down\n").trim_suffix("stop 1\n") == large_order
    expect received.ends_with("failed shutting-down\n")
  })
}

test "a caller that stops reading holds up no worker, and is dropped after a minute"
    with scenarios {
  with_relay(() => {
    begin_answer("")
    tell("a", "page 1 1 {large_body.size}\n{large_body}page 1 2 1\nb")
    for _ in 0..2 {
      wait(25s)
      tell("a", "alive\n")
    }

    wait(10s)
    expect receive("a") == "stop 1\n"
    expect send_last("caller", "") == ""  // The reset takes the unread half of a page with it.
  })
}

test "a shutdown waits for a caller to read the page that it's partway through" with scenarios {
  with_relay(() => {
    begin_answer("")
    tell("a", "page 1 1 {large_body.size}\n{large_body}")
    (_, received) = tasks.all(send_sigterm, () => {
      wait(2s)
      send_last("caller", "")
    })

    expect received == "page 1 {large_body.size}\n{large_body}failed shutting-down\n"
  })
}

test "the log tells of failovers, and has no token, question, page or point" with scenarios {
  with_relay(() => {
    since = checkpoint()
    _ = send_last("stranger", "hello private-guess\n")
    ask("caller", "private-input")
    _ = add_worker("a")
    tell("a", "page 1 1 9\nprivate-apoint 1 1 9\nprivate-Ppage 1 2 9\nprivate-b")
    _ = send_last("a", "private-nonsense\n")
    _ = add_worker("b")
    _ = send("b", "page 1 2 9\nprivate-Bready book v1\n")
    tell("b", "page 2 1 9\nprivate-apage 2 2 9\nprivate-B")
    expect since.was_logged("lost worker") and since.was_logged("discarded")
    for text in ["private", caller_token, worker_token] {
      expect since.places_reached(text).is_empty()
    }
  })
}

test "a token's owner may have a thousand questions open, whatever others have" with scenarios {
  with_relay(() => {
    _ = tasks.map_index(1000, n => ask("caller{n}"))
    expect send_last("extra", "hello {caller_token}\nask book 0\n")
      == "welcome\nfailed too-many-questions\n"
    ask("other", token: other_token)
    close("caller0")
    ask("next")
  })
}

// Kept answers

test "each notice of a kept answer has a bookmark" with scenarios {
  with_relay(() => {
    _ = begin_kept()
    close("a")
    _ = add_worker("b")
    (report, ending) = each(("end 1 3\n", "done 3\n"), ("bad-input 1\n", "failed bad-input\n"))
    tell("b", "page 1 2 3\ntwopage 1 3 1\nC{report}")
    expect unmark(send_last("caller", "")).text == "discard 3 3\npage 3 1\nC{ending}"
  })
}

test "a kept answer keeps its worker when its connection ends, with no bookmark on a goodbye"
    with scenarios {
  with_relay(() => {
    _ = begin_kept()
    if each(true, false) {
      close("caller")
    } else {
      expect send_last("caller", "more\n") == "failed bad-message\n"
    }

    tell("a", "page 1 4 4\nfour")
    close("a")
    expect add_worker("b") == resume_at_point
  })
}

test "a shutdown doesn't wait for a kept answer" with scenarios {
  with_relay(() => {
    _ = begin_kept()
    since = checkpoint()
    send_sigterm()
    expect since.exit_codes() == [0] and checkpoint().at - since.at < 3000
    expect send_last("caller", "") == "failed shutting-down\n"
  })
}

test "a caller carries on from any of its bookmarks" with scenarios {
  with_relay(() => {
    marks = begin_kept()
    close("caller")
    tell("a", "page 1 4 4\nfourend 1 4\n")
    expect fetch(marks[2]).text == "page 3 5\nthreepage 4 4\nfourdone 4\n"
    whole = fetch(marks[0])
    expect whole.text == "page 1 3\nonepage 2 3\ntwopage 3 5\nthreepage 4 4\nfourdone 4\n"
    expect fetch(whole.bookmarks[4]).text == "done 4\n"
  })
}

// Has "b" take over from "a" while the caller is away, and replace its third page.
fn replace_third_page() {
  close("caller")
  expect add_worker("b") == ""
  close("a")
  expect receive("b") == resume_at_point
  tell("b", "page 1 2 3\ntwopage 1 3 5\nTHREEpage 1 4 4\nFOUR")
}

test "a rejoin discards just the pages of that copy that have been cut since" with scenarios {
  with_relay(() => {
    marks = begin_kept()
    replace_third_page()
    new_pages = "page 3 5\nTHREEpage 4 4\nFOUR"
    reply = fetch(marks[3])
    expect reply.text == "discard 3 3\n{new_pages}"
    expect fetch(marks[3]).text == reply.text
    expect fetch(marks[2]).text == new_pages
    expect fetch(reply.bookmarks[0]).text == new_pages
    expect fetch(reply.bookmarks[1]).text == "page 4 4\nFOUR"
  })
}

test "one discard covers all the cuts since a bookmark" with scenarios {
  with_relay(() => {
    marks = begin_kept()
    replace_third_page()
    later_marks = fetch(marks[3]).bookmarks
    expect add_worker("c") == ""
    close("b")
    expect receive("c") == resume_at_point
    expect send("c", "page 1 2 3\nTWO") == "stop 1\n"
    expect send("c", "ready book v1\n") == "start 2 2\nin"
    tell("c", "page 2 1 3\nonepage 2 2 3\nTWOend 2 2\n")
    rest = "page 2 3\nTWOdone 2\n"
    expect fetch(later_marks[2]).text == "discard 2 4\n{rest}"
    expect fetch(marks[3]).text == "discard 2 3\n{rest}"
    expect fetch(marks[1]).text == rest
  })
}

test "a kept question holds its place in line, and its failure waits for its caller"
    with scenarios {
  with_relay(() => {
    mark = keep("caller")
    close("caller")
    ask("other", "", other_token)
    expect add_worker("a") == "start 1 2\nin"
    tell("a", "page 1 1 3\nonebad-input 1\n")
    expect fetch(mark).text == "page 1 3\nonefailed bad-input\n"
    expect send("a", "ready book v1\n") == "start 2 0\n"
    tell("a", "page 2 1 3\nhis")
    expect receive("other") == "page 1 3\nhis"
    close("other")
    expect receive("a") == "stop 2\n"
  })
}

test "a rejoin replaces the answer's connection, whose going has no effect" with scenarios {
  with_relay(() => {
    marks = begin_kept()
    expect rejoin("second", marks[3]).text == ""
    expect send_last("caller", "") == "failed replaced\n"
    close("caller")
    tell("a", "page 1 4 4\nfour")
    expect unmark(receive("second")).text == "page 4 4\nfour"
  })
}

test "of several that rejoin at the same time, one is left with the whole book" with scenarios {
  with_relay(() => {
    marks = begin_kept()
    pages = ["page 1 3\none", "page 2 3\ntwo", "page 3 5\nthree", "page 4 4\nfour"]
    replies = simulate(only: [], () => {
      (received, _) = tasks.all(
        () => tasks.map_index(3, n => {
          send("caller{n}", "hello {caller_token}\nrejoin {marks[n]}\n") + receive("caller{n}")
        }),
        () => tell("a", "page 1 4 4\nfour"),
      )
      received
    })

    expect replies.count(reply => reply.ends_with("failed replaced\n")) == 2
    for n, reply in replies {
      text = unmark(reply.trim_suffix("failed replaced\n")).text
      whole = "kept\n" + pages[n..].join("")
      expect if reply.ends_with("failed replaced\n") {
        whole.starts_with(text)
      } else {
        text == whole
      }
    }
  })
}

test "only its owner can rejoin or forget an answer, and only from a copy that it could have"
    with scenarios {
  with_relay(() => {
    marks = begin_kept()
    verb = each("rejoin", "forget")
    expect_unknown("{verb} {marks[3]}", other_token)
    for word in [
      "nonsense",
      marks[3][..marks[3].size - 1],
      "4{marks[3][1..]}",
      "3.1{marks[3][3..]}",
    ] {
      expect_unknown("{verb} {word}")
    }

    tell("a", "page 1 4 4\nfour")
    expect unmark(receive("caller")).text == "page 4 4\nfour"
  })
}

test "a bookmark from before a restart names nothing" with scenarios {
  with_relay(() => {
    marks = begin_kept()
    send_sigterm()
    for name in ["caller", "a"] { close(name) }
    start([])
    _ = begin_kept()
    for mark in marks { expect_unknown("rejoin {mark}") }
  })
}

test "a rejoin doesn't wait for a stuck connection, and no line lands inside that one's page"
    with scenarios {
  with_relay(() => {
    marks = begin_kept()
    page = "page 4 {large_body.size}\n{large_body}"
    tell("a", "page 1 4 {large_body.size}\n{large_body}")
    reply = write_bytes_until(
      "second",
      "hello {caller_token}\nrejoin {marks[3]}\n",
      500ms,
      reply => { reply.bytes().size > large_body.size },
    )

    expect unmark(reply.bytes().utf8_lossy()).text == "kept\n{page}"
    if each(true, false) {
      rest = send_last("caller", "").strip_suffix("failed replaced\n") else panic("no goodbye")
      expect unmark(rest).text == page
    } else {
      wait(1.5s)
      expect send_last("caller", "") == ""  // The reset takes the unread half of a page with it.
    }

    tell("a", "end 1 4\n")
    expect unmark(send_last("second", "")).text == "done 4\n"
  })
}

fn forget(mark: Str, token: Str = caller_token) {
  expect send_last("forgetter", "hello {token}\nforget {mark}\n") == "welcome\nforgotten\n"
  close("forgetter")
}

test "forgetting an answer stops its worker and ends its connection" with scenarios {
  with_relay(() => {
    marks = begin_kept()
    forget(marks[each(0..4)])
    expect receive("a") == "stop 1\n"
    expect send_last("caller", "") == "failed forgotten\n"
    expect_unknown("rejoin {marks[3]}")
    expect_unknown("forget {marks[3]}")
  })
}

test "forgetting an answer resets a connection that's stuck" with scenarios {
  with_relay(() => {
    marks = begin_kept()
    tell("a", "page 1 4 {large_body.size}\n{large_body}")
    forget(marks[0])
    wait(1.5s)
    expect send_last("caller", "") == ""
  })
}

test "a second token of the same owner can rejoin and forget" with scenarios {
  settings = ["CALLER_TOKENS=press:{caller_token},press:{other_token}"] + relay_settings[1..]
  scenarios.run(main, settings: settings, () => {
    mark = keep("caller")
    expect send("second", "hello {other_token}\nrejoin {mark}\n") == "welcome\nkept {mark}\n"
    forget(mark, other_token)
    expect add_worker("a") == ""
  })
}

test "an answer is forgotten once it has had no connection for --keep at a stretch" with scenarios {
  with_brief_keep(() => {
    marks = begin_kept()
    close("caller")
    wait(2s)
    _ = rejoin("second", marks[3])
    wait(5s + 100ms * each(0..5))  // It mustn't matter when the relay's timer last ticked.
    close("second")
    expect receive_within("a", 2.99s) == ""
    expect receive_within("a", 2s) == "stop 1\n"
    expect_unknown("rejoin {marks[3]}")
  })
}

test "a connection that was replaced doesn't start that time, and a refused one doesn't restart it"
    with scenarios {
  with_brief_keep(() => {
    marks = begin_kept()
    _ = rejoin("second", marks[3])
    close("caller")
    expect receive_within("a", 10s) == ""
    close("second")
    wait(2.5s)
    expect_unknown("rejoin {marks[3]}", other_token)
    expect receive_within("a", 2s) == "stop 1\n"
  })
}

test "an answer is kept for ten minutes by default, whether it's waiting or has ended"
    with scenarios {
  with_relay(() => {
    mark = keep("caller")
    has_ended = each(false, true)
    if has_ended {
      _ = add_worker("a")
      tell("a", "end 1 0\n")
    }

    close("caller")
    wait(598s)
    expect fetch(mark).text == if has_ended { "done 0\n" } else { "" }
    wait(602s)
    expect_unknown("rejoin {mark}")
  })
}

test "--keep has to be more than 0" with scenarios {
  with_relay(() => {
    send_sigterm()
    addresses = "--callers=127.0.0.1:8090 --workers=127.0.0.1:{worker_port}"
    expect run_command("{addresses} --keep={each("0s", "-1s")}").exit_code == 2
  })
}

// Forgetting never ends a simulated shortage, so the relay forgets all that it may.
test "a shortage costs only the answers that have no connection and whose ending was sent"
    with scenarios {
  with_patient_relay(() => {
    _ = add_worker("a")
    sent = finish_kept("reader", 1)
    broken_off = finish_kept("leaver", 2, large_body)
    close("leaver")
    attended = finish_kept("rereader", 3, large_body)
    _ = send_last("rereader", "")
    expect send("slow", "hello {caller_token}\n") == "welcome\n"
    _ = write_bytes_until("slow", "rejoin {attended}\n", 0s, _ => true)
    running = keep("runner")
    close("runner")
    _ = receive("a")

    runtime.simulate_memory_shortage(true)
    if each(true, false) {
      expect send_last("late", "hello {other_token}\n{each("ask", "keep")} book 0\n")
        == "welcome\nfailed relay-full\n"
    } else {
      expect send("a", "point 4 0 1\nP") == "stop 4\n"
      expect fetch(running).text == "failed relay-full\n"
    }

    expect_unknown("rejoin {sent}")
    for mark in [broken_off, attended] { expect fetch(mark).text.ends_with("done 1\n") }
  })
}

test "a shortage costs nothing while no question or answer would fail" with scenarios {
  with_relay(() => {
    _ = add_worker("a")
    sent = finish_kept("reader", 1)
    _ = keep("runner")
    _ = receive("a")
    runtime.simulate_memory_shortage(true)
    tell("a", "alive\npage 1 2 4\nlateend 2 0\n")
    tell("a", "page 2 1 {large_body.size}\n{large_body}ready book v1\n")
    expect fetch(sent).text == "page 1 3\nonedone 1\n"
  })
}

test "a body that there's no memory to read fails just its own run's answer, and keeps its worker"
    with scenarios {
  with_relay(() => {
    begin_answer("end 1 0\n")
    ask("second")
    expect send("a", "ready book v1\n") == "start 2 2\nin"
    runtime.simulate_memory_shortage(true)
    (word, after) = each(("page", 1), ("point", 0))
    tell("a", "{word} 1 {after} {large_body.size}\n{large_body}")
    expect receive("second") == ""
    expect send("a", "{word} 2 {after} {large_body.size}\n{large_body}") == "stop 2\n"
    expect send_last("second", "") == "failed relay-full\n"
    tell("a", "ready book v1\n")
  })
}

test "a kept answer goes on when its caller is dropped for not reading" with scenarios {
  with_patient_relay(() => {
    marks = begin_kept()
    tell("a", "page 1 4 {large_body.size}\n{large_body}")
    wait(62s)
    expect send_last("caller", "") == ""
    tell("a", "end 1 4\n")
    expect fetch(marks[3]).text == "page 4 {large_body.size}\n{large_body}done 4\n"
  })
}

test "a shutdown waits for a kept answer's caller to finish its page too" with scenarios {
  with_relay(() => {
    _ = begin_kept()
    tell("a", "page 1 4 {large_body.size}\n{large_body}")
    (_, received) = tasks.all(send_sigterm, () => {
      wait(2s)
      send_last("caller", "")
    })

    page = received.strip_suffix("failed shutting-down\n") else panic("no goodbye")
    expect unmark(page).text == "page 4 {large_body.size}\n{large_body}"
  })
}

// Making a place

// Reads a kept book for each of these runs. Returns their bookmarks.
fn read_books(first_run: Int, last_run: Int) -> List<Text> {
  List.filled_by(last_run - first_run + 1, n => read_kept(first_run + n))
}

// Connects "a", and gives the caller a thousand finished books. Returns their bookmarks.
fn fill_up() -> List<Text> {
  expect add_worker("a") == ""
  read_books(1, 1000)
}

fn expect_gone(marks: [Text]) {
  for mark in marks { expect_unknown("rejoin {mark}") }
}

fn expect_there(marks: [Text]) {
  for mark in marks { expect fetch(mark).text == whole_book }
}

fn expect_too_many() {
  for verb in ["keep", "ask"] {
    expect send_last("extra", "hello {caller_token}\n{verb} book 0\n")
      == "welcome\nfailed too-many-questions\n"
    close("extra")
  }
}

test "a full owner's question takes the place of its oldest finished book" with scenarios {
  with_relay(() => {
    books = fill_up()
    _ = keep("caller")
    expect receive("a") == "start 1001 2\nin"
    expect_gone([books[0]])
    expect_there([books[1], books[999]])
  })
}

test "a book that's fetched goes to the back, and none goes while there's a place" with scenarios {
  with_relay(() => {
    books = fill_up()
    expect_there([books[0]])
    ask("asker", "")
    expect receive("a") == "start 1001 0\n"
    tell("a", "end 1001 0\n")
    expect send_last("asker", "") == "done 0\n"
    close("asker")
    _ = keep("caller")
    expect_gone([books[1]])
    expect_there([books[0], books[2]])
  })
}

test "a book that failed gives up its place too" with scenarios {
  with_relay(() => {
    expect add_worker("a") == ""
    books = [read_kept(1, is_rejected: true)] + read_books(2, 1000)
    _ = keep("caller")
    expect_gone([books[0]])
    expect_there([books[1]])
  })
}

test "making a place costs another owner nothing" with scenarios {
  with_relay(() => {
    expect add_worker("a") == ""
    others = read_kept(1, other_token)
    books = read_books(2, 1001)
    _ = keep("other", other_token)
    _ = keep("caller")
    expect_gone([books[0]])
    expect_there([books[1]])
    expect unmark(send_last("owner", "hello {other_token}\nrejoin {others}\n")).text
      == "kept\n{whole_book}"
  })
}

test "ten questions at the same time take ten places" with scenarios {
  with_relay(() => {
    books = fill_up()
    replies = tasks.map_index(10, n => send("caller{n}", "hello {caller_token}\nkeep book 0\n"))
    for reply in replies { expect unmark(reply).text == "kept\n" }
    expect_gone(books[..10])
    expect_there([books[10]])
  })
}

test "questions that are waiting never give up their places" with scenarios {
  with_relay(() => {
    replies = tasks.map_index(1000, n => send("caller{n}", "hello {caller_token}\nkeep book 0\n"))
    for reply in replies { expect unmark(reply).text == "kept\n" }
    expect_too_many()
    _ = tasks.map_index(1000, n => { expect receive_within("caller{n}", 1s) == "" })
  })
}

// This is rule 12.
test "a finished book keeps its place until its ending has been sent" with scenarios {
  with_patient_relay(() => {
    unread = keep("caller")
    close("caller")
    expect add_worker("a") == "start 1 2\nin"
    tell("a", "page 1 1 3\noneend 1 1\nready book v1\n")
    newer = read_kept(2)
    _ = tasks.map_index(999, n => keep("caller{n}"))
    expect_gone([newer])
    expect_too_many()

    expect_there([unread])
    _ = keep("caller")
    expect_gone([unread])
  })
}
