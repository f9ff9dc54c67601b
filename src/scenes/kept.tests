// Kept answers: their bookmarks, rejoining and forgetting them, and how long they stay.
import tasks
import server/scenarios { checkpoint, close, send_sigterm, start, wait, write_bytes_until }
import ../main { with_brief_keep, with_patient_relay, with_relay }
import ./support/bookmarks { begin_kept, expect_unknown, fetch, forget, keep, rejoin, unmark }
import ./support/clients {
  add_worker, ask, caller_token, large_body, other_token, receive, receive_within, resume_at_point,
  send, send_last, tell,
}

// Has "b" take over from "a" while the caller is away, and replace its third page.
fn replace_third_page() {
  close("caller")
  expect add_worker("b") == ""
  close("a")
  expect receive("b") == resume_at_point
  tell("b", "page 1 2 3\ntwopage 1 3 5\nTHREEpage 1 4 4\nFOUR")
}

test "each notice of a kept answer has a bookmark" with scenarios {
  with_relay(() => {
    _ = begin_kept()
    close("a")
    _ = add_worker("b")
    (report, ending) = each(("end 1 3\n", "done 3\n"), ("bad-input 1\n", "failed bad-input\n"))
    tell("b", "page 1 2 3\ntwopage 1 3 1\nC{report}")
    expect unmark(send_last("caller", "")).text == "discard 3 3\npage 3 1\nC{ending}"
  })
}

test "a kept answer keeps its worker when its connection ends, with no bookmark on a goodbye"
    with scenarios {
  with_relay(() => {
    _ = begin_kept()
    if each(true, false) {
      close("caller")
    } else {
      expect send_last("caller", "more\n") == "failed bad-message\n"
    }

    tell("a", "page 1 4 4\nfour")
    close("a")
    expect add_worker("b") == resume_at_point
  })
}

test "a shutdown doesn't wait for a kept answer" with scenarios {
  with_relay(() => {
    _ = begin_kept()
    since = checkpoint()
    send_sigterm()
    expect since.exit_codes() == [0] and checkpoint().at - since.at < 3000
    expect send_last("caller", "") == "failed shutting-down\n"
  })
}

test "a caller carries on from any of its bookmarks" with scenarios {
  with_relay(() => {
    marks = begin_kept()
    close("caller")
    tell("a", "page 1 4 4\nfourend 1 4\n")
    expect fetch(marks[2]).text == "page 3 5\nthreepage 4 4\nfourdone 4\n"
    whole = fetch(marks[0])
    expect whole.text == "page 1 3\nonepage 2 3\ntwopage 3 5\nthreepage 4 4\nfourdone 4\n"
    expect fetch(whole.bookmarks[4]).text == "done 4\n"
  })
}

test "a rejoin discards just the pages of that copy that have been cut since" with scenarios {
  with_relay(() => {
    marks = begin_kept()
    replace_third_page()
    new_pages = "page 3 5\nTHREEpage 4 4\nFOUR"
    reply = fetch(marks[3])
    expect reply.text == "discard 3 3\n{new_pages}"
    expect fetch(marks[3]).text == reply.text
    expect fetch(marks[2]).text == new_pages
    expect fetch(reply.bookmarks[0]).text == new_pages
    expect fetch(reply.bookmarks[1]).text == "page 4 4\nFOUR"
  })
}

test "one discard covers all the cuts since a bookmark" with scenarios {
  with_relay(() => {
    marks = begin_kept()
    replace_third_page()
    later_marks = fetch(marks[3]).bookmarks
    expect add_worker("c") == ""
    close("b")
    expect receive("c") == resume_at_point
    expect send("c", "page 1 2 3\nTWO") == "stop 1\n"
    expect send("c", "ready book v1\n") == "start 2 2\nin"
    tell("c", "page 2 1 3\nonepage 2 2 3\nTWOend 2 2\n")
    rest = "page 2 3\nTWOdone 2\n"
    expect fetch(later_marks[2]).text == "discard 2 4\n{rest}"
    expect fetch(marks[3]).text == "discard 2 3\n{rest}"
    expect fetch(marks[1]).text == rest
  })
}

test "a kept question holds its place in line, and its failure waits for its caller"
    with scenarios {
  with_relay(() => {
    mark = keep("caller")
    close("caller")
    ask("other", "", other_token)
    expect add_worker("a") == "start 1 2\nin"
    tell("a", "page 1 1 3\nonebad-input 1\n")
    expect fetch(mark).text == "page 1 3\nonefailed bad-input\n"
    expect send("a", "ready book v1\n") == "start 2 0\n"
    tell("a", "page 2 1 3\nhis")
    expect receive("other") == "page 1 3\nhis"
    close("other")
    expect receive("a") == "stop 2\n"
  })
}

test "a rejoin replaces the answer's connection, whose going has no effect" with scenarios {
  with_relay(() => {
    marks = begin_kept()
    expect rejoin("second", marks[3]).text == ""
    expect send_last("caller", "") == "failed replaced\n"
    close("caller")
    tell("a", "page 1 4 4\nfour")
    expect unmark(receive("second")).text == "page 4 4\nfour"
  })
}

test "of several that rejoin at the same time, one is left with the whole book" with scenarios {
  with_relay(() => {
    marks = begin_kept()
    pages = ["page 1 3\none", "page 2 3\ntwo", "page 3 5\nthree", "page 4 4\nfour"]
    replies = simulate(only: [], () => {
      (received, _) = tasks.all(
        () => tasks.map_index(3, n => {
          send("caller{n}", "hello {caller_token}\nrejoin {marks[n]}\n") + receive("caller{n}")
        }),
        () => tell("a", "page 1 4 4\nfour"),
      )
      received
    })

    expect replies.count(reply => reply.ends_with("failed replaced\n")) == 2
    for n, reply in replies {
      text = unmark(reply.trim_suffix("failed replaced\n")).text
      whole = "kept\n" + pages[n..].join("")
      expect if reply.ends_with("failed replaced\n") {
        whole.starts_with(text)
      } else {
        text == whole
      }
    }
  })
}

test "only its owner can rejoin or forget an answer, and only from a copy that it could have"
    with scenarios {
  with_relay(() => {
    marks = begin_kept()
    verb = each("rejoin", "forget")
    expect_unknown("{verb} {marks[3]}", other_token)
    for word in [
      "nonsense",
      marks[3][..marks[3].size - 1],
      "4{marks[3][1..]}",
      "3.1{marks[3][3..]}",
    ] {
      expect_unknown("{verb} {word}")
    }

    tell("a", "page 1 4 4\nfour")
    expect unmark(receive("caller")).text == "page 4 4\nfour"
  })
}

test "a bookmark from before a restart names nothing" with scenarios {
  with_relay(() => {
    marks = begin_kept()
    send_sigterm()
    for name in ["caller", "a"] { close(name) }
    start([])
    _ = begin_kept()
    for mark in marks { expect_unknown("rejoin {mark}") }
  })
}

test "a rejoin doesn't wait for a stuck connection, and no line lands inside that one's page"
    with scenarios {
  with_relay(() => {
    marks = begin_kept()
    page = "page 4 {large_body.size}\n{large_body}"
    tell("a", "page 1 4 {large_body.size}\n{large_body}")
    reply = write_bytes_until(
      "second",
      "hello {caller_token}\nrejoin {marks[3]}\n",
      500ms,
      reply => { reply.bytes().size > large_body.size },
    )

    expect unmark(reply.bytes().utf8_lossy()).text == "kept\n{page}"
    if each(true, false) {
      rest = send_last("caller", "").strip_suffix("failed replaced\n") else panic("no goodbye")
      expect unmark(rest).text == page
    } else {
      wait(1.5s)
      expect send_last("caller", "") == ""  // The reset takes the unread half of a page with it.
    }

    tell("a", "end 1 4\n")
    expect unmark(send_last("second", "")).text == "done 4\n"
  })
}

test "forgetting an answer stops its worker and ends its connection" with scenarios {
  with_relay(() => {
    marks = begin_kept()
    forget(marks[each(0..4)])
    expect receive("a") == "stop 1\n"
    expect send_last("caller", "") == "failed forgotten\n"
    expect_unknown("rejoin {marks[3]}")
    expect_unknown("forget {marks[3]}")
  })
}

test "forgetting an answer resets a connection that's stuck" with scenarios {
  with_relay(() => {
    marks = begin_kept()
    tell("a", "page 1 4 {large_body.size}\n{large_body}")
    forget(marks[0])
    wait(1.5s)
    expect send_last("caller", "") == ""
  })
}

test "an answer is forgotten once it has had no connection for --keep at a stretch" with scenarios {
  with_brief_keep(() => {
    marks = begin_kept()
    close("caller")
    wait(2s)
    _ = rejoin("second", marks[3])
    wait(5s + 100ms * each(0..5))  // It mustn't matter when the relay's timer last ticked.
    close("second")
    expect receive_within("a", 2.99s) == ""
    expect receive_within("a", 2s) == "stop 1\n"
    expect_unknown("rejoin {marks[3]}")
  })
}

test "a connection that was replaced doesn't start that time, and a refused one doesn't restart it"
    with scenarios {
  with_brief_keep(() => {
    marks = begin_kept()
    _ = rejoin("second", marks[3])
    close("caller")
    expect receive_within("a", 10s) == ""
    close("second")
    wait(2.5s)
    expect_unknown("rejoin {marks[3]}", other_token)
    expect receive_within("a", 2s) == "stop 1\n"
  })
}

test "an answer is kept for ten minutes by default, whether it's waiting or has ended"
    with scenarios {
  with_relay(() => {
    mark = keep("caller")
    has_ended = each(false, true)
    if has_ended {
      _ = add_worker("a")
      tell("a", "end 1 0\n")
    }

    close("caller")
    wait(598s)
    expect fetch(mark).text == if has_ended { "done 0\n" } else { "" }
    wait(602s)
    expect_unknown("rejoin {mark}")
  })
}

test "a kept answer goes on when its caller is dropped for not reading" with scenarios {
  with_patient_relay(() => {
    marks = begin_kept()
    tell("a", "page 1 4 {large_body.size}\n{large_body}")
    wait(62s)
    expect send_last("caller", "") == ""
    tell("a", "end 1 4\n")
    expect fetch(marks[3]).text == "page 4 {large_body.size}\n{large_body}done 4\n"
  })
}

test "a shutdown waits for a kept answer's caller to finish its page too" with scenarios {
  with_relay(() => {
    _ = begin_kept()
    tell("a", "page 1 4 {large_body.size}\n{large_body}")
    (_, received) = tasks.all(send_sigterm, () => {
      wait(2s)
      send_last("caller", "")
    })

    page = received.strip_suffix("failed shutting-down\n") else panic("no goodbye")
    expect unmark(page).text == "page 4 {large_body.size}\n{large_body}"
  })
}
