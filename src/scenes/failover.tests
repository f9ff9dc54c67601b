// Where a second worker begins, and whether its pages are joined to those of the first.
import tasks
import server/scenarios { close, start, wait }
import ../main { with_relay }
import ./support/clients {
  add_worker, ask, begin_answer, first_two_pages, receive, receive_within, resume_at_point, send,
  send_last, tell, with_one_point, with_two_points,
}

// Returns these pages of a book, each after a line that begins with `start`. They have 2,000 bytes
// and are all different.
fn long_pages(start: Str, first: Int, last: Int) -> Text {
  var text = ""
  for number in first..=last {
    text.add("{start} {number} 2000\n{"{number}".pad_end(2000)}")
  }

  text
}

test "a second worker finishes a dead one's answer, and half a page is never seen" with scenarios {
  with_relay(() => {
    expect begin_answer("page 1 1 3\nonepage 1 2 3\ntw") == "page 1 3\none"
    expect add_worker("b") == ""
    close("a")
    expect receive("b") == "start 1 2\nin"
    tell("b", "page 1 1 3\nonepage 1 2 3\nTWOend 1 2\n")
    expect send_last("caller", "") == "page 2 3\nTWOdone 2\n"
  })
}

test "the caller discards from the first page that differs" with scenarios {
  with_relay(() => {
    begin_answer("page 1 1 1\napage 1 2 1\nbpage 1 3 1\nc")
    close("a")
    _ = add_worker("b")
    tell("b", "page 1 1 1\napage 1 2 1\nBend 1 2\n")
    expect send_last("caller", "") == "discard 2 3\npage 2 1\nBdone 2\n"
  })
}

test "a lone worker that says the book has no pages is believed" with scenarios {
  with_relay(() => {
    expect begin_answer("page 1 1 1\napage 1 2 1\nb") == first_two_pages
    close("a")
    expect add_worker("b") == "start 1 2\nin"
    tell("b", "end 1 0\n")
    expect send_last("caller", "") == "discard 1 2\ndone 0\n"
  })
}

// The point and the difference both fall among pages that have been packed together.
test "a difference in a page's last byte is found deep in a long book" with scenarios {
  with_relay(() => {
    messages = long_pages("page 1", 1, 40) + "point 1 40 1\nP" + long_pages("page 1", 41, 100)
    expect begin_answer(messages) == long_pages("page", 1, 100)
    close("a")
    expect add_worker("b") == "resume 1 40 2 1\ninP"
    other = "71".pad_end(1999) + "!"
    tell("b", long_pages("page 1", 41, 70) + "page 1 71 2000\n{other}end 1 71\n")
    expect send_last("caller", "") == "discard 71 100\npage 71 2000\n{other}done 71\n"
  })
}

test "the next worker resumes from the latest point, and its repeats aren't forwarded"
    with scenarios {
  with_relay(() => {
    begin_answer(with_two_points)
    close("a")
    expect add_worker("b") == "resume 1 2 2 1\ninQ"
    tell("b", "page 1 3 1\ncpage 1 4 1\nd")
    expect receive("caller") == ""
    tell("b", "page 1 5 1\neend 1 5\n")
    expect send_last("caller", "") == "page 5 1\nedone 5\n"
  })
}

test "half a restart point is never used" with scenarios {
  with_relay(() => {
    begin_answer(with_one_point + "point 1 2 2\nQ")
    close("a")
    expect add_worker("b") == resume_at_point
  })
}

test "a point from before page 1 is neither refused nor used" with scenarios {
  with_relay(() => {
    expect begin_answer("point 1 0 1\nPpage 1 1 1\na") == "page 1 1\na"
    close("a")
    expect add_worker("b") == "start 1 2\nin"
  })
}

test "a point over the size limit costs its worker, and leaves the earlier point" with scenarios {
  with_relay(() => {
    expect begin_answer(with_one_point) == first_two_pages
    expect send_last("a", "point 1 2 67108865\n") == "failed too-large\n"
    expect add_worker("b") == resume_at_point
    expect receive("caller") == ""
  })
}

test "a worker whose first repeat differs is sent back to an earlier point" with scenarios {
  with_relay(() => {
    begin_answer(with_two_points)
    close("a")
    _ = add_worker("b")
    expect send("b", "page 1 3 1\nCpage 1 4 1\nD") == "stop 1\n"
    expect receive("caller") == ""
    expect send("b", "ready book v1\n") == "resume 2 1 2 1\ninP"
    tell("b", "page 2 2 1\nbpage 2 3 1\nCend 2 3\n")
    expect send_last("caller", "") == "discard 3 4\npage 3 1\nCdone 3\n"
  })
}

test "another worker is tried before the caller is told to discard" with scenarios {
  with_relay(() => {
    begin_answer(with_two_points)
    close("a")
    _ = add_worker("b")
    expect add_worker("c") == ""
    expect send("b", "page 1 3 1\ncpage 1 4 1\nDpage 1 5 1\nEend 1 5\n") == "stop 1\n"
    expect receive("c") == "resume 1 2 2 1\ninQ"
    tell("c", "page 1 3 1\ncpage 1 4 1\ndpage 1 5 1\neend 1 5\n")
    expect send_last("caller", "") == "page 5 1\nedone 5\n"
  })
}

test "the third worker to differ is believed, though more are free" with scenarios {
  with_relay(() => {
    begin_answer(with_two_points)
    close("a")
    for name in ["b", "c", "d", "e"] { _ = add_worker(name) }
    for name in ["b", "c", "d"] {
      _ = receive(name)
      _ = send(name, "page 1 3 1\ncpage 1 4 1\n{name.upper_ascii()}")
    }

    expect receive("e") == ""
    expect receive("caller") == "discard 4 4\npage 4 1\nD"
  })
}

test "a worker that differed isn't asked for a second opinion, but can be the last resort"
    with scenarios {
  with_relay(() => {
    begin_answer(with_two_points)
    close("a")
    for name in ["b", "c"] { _ = add_worker(name) }
    expect send("b", "page 1 3 1\ncpage 1 4 1\nDready book v1\n") == "stop 1\n"
    close("c")
    expect receive_within("b", 2s) == "resume 2 2 2 1\ninQ"
    tell("b", "page 2 3 1\ncpage 2 4 1\nD")
    expect receive("caller") == "discard 4 4\npage 4 1\nD"
  })
}

test "a compatible worker is chosen over one that has waited longer" with scenarios {
  with_relay(() => {
    begin_answer(with_two_points)
    close("a")
    expect add_worker("other", "v2") == ""
    expect add_worker("b") == "resume 1 2 2 1\ninQ"
  })
}

test "after half a minute, a worker with another format starts over and is compared"
    with scenarios {
  with_relay(() => {
    begin_answer(with_two_points)
    close("a")
    expect add_worker("other", "v2") == ""
    wait(24s)
    expect send("other", "alive\n") == ""
    wait(6s)
    expect receive("other") == "start 1 2\nin"
    tell("other", "page 1 1 1\napage 1 2 1\nBend 1 2\n")
    expect send_last("caller", "") == "discard 2 4\npage 2 1\nBdone 2\n"
  })
}

test "a point that a worker can't load gives way to an earlier one" with scenarios {
  with_relay(() => {
    begin_answer(with_two_points)
    close("a")
    _ = add_worker("b")
    expect send("b", "bad-point 1\nready book v1\n") == "resume 2 1 2 1\ninP"
    expect send("b", "bad-point 2\nready book v1\n") == "start 3 2\nin"
  })
}

test "a question that a worker rejects goes to no other" with scenarios {
  with_relay(() => {
    begin_answer("page 1 1 1\na")
    _ = add_worker("b")
    tell("a", "bad-input 1\nready book v1\n")
    expect send_last("caller", "") == "failed bad-input\n"
    expect receive("b") == ""
  })
}

test "callers that lose their workers at the same time each get their own pages" with scenarios {
  with_relay(() => {
    for n in 0..3 {
      ask("caller{n}", "{n}")
      expect add_worker("first{n}") == "start 1 1\n{n}"
    }

    simulate(only: [], () => {
      _ = tasks.map_index(3, n => {
        tell("first{n}", "page 1 1 2\n{n}apoint 1 1 1\n{n}page 1 2 2\n{n}bpage 1 3 2\n{n}")
        close("first{n}")
        var order = add_worker("second{n}")
        if order == "" { order = receive("second{n}") }
        book = order.last_bytes(1)
        expect order == "resume 1 1 1 1\n{book}{book}"
        tell("second{n}", "page 1 2 2\n{book}bpage 1 3 2\n{book}cend 1 3\n")
      })
    })

    for n in 0..3 {
      expect send_last("caller{n}", "") == "page 1 2\n{n}apage 2 2\n{n}bpage 3 2\n{n}cdone 3\n"
    }
  })
}
