// What a shortage of memory costs. Forgetting never ends a simulated shortage, so the relay forgets
// all that it may. The scripts in test/ fill a real memory.
import runtime
import server/scenarios { close, write_bytes_until }
import ../main { with_patient_relay, with_relay }
import ./support/bookmarks { expect_unknown, fetch, finish_kept, keep, read_kept, whole_book }
import ./support/clients {
  add_worker, ask, begin_answer, caller_token, large_body, other_token, receive, send, send_last,
  tell,
}

test "a shortage costs only the answers that have no connection and whose ending was sent"
    with scenarios {
  with_patient_relay(() => {
    _ = add_worker("a")
    sent = finish_kept("reader", 1)
    broken_off = finish_kept("leaver", 2, large_body)
    close("leaver")
    attended = finish_kept("rereader", 3, large_body)
    _ = send_last("rereader", "")
    expect send("slow", "hello {caller_token}\n") == "welcome\n"
    _ = write_bytes_until("slow", "rejoin {attended}\n", 0s, _ => true)
    running = keep("runner")
    close("runner")
    _ = receive("a")

    runtime.simulate_memory_shortage(true)
    if each(true, false) {
      expect send_last("late", "hello {other_token}\n{each("ask", "keep")} book 0\n")
        == "welcome\nfailed relay-full\n"
    } else {
      expect send("a", "point 4 0 1\nP") == "stop 4\n"
      expect fetch(running).text == "failed relay-full\n"
    }

    expect_unknown("rejoin {sent}")
    for mark in [broken_off, attended] { expect fetch(mark).text.ends_with("done 1\n") }
  })
}

test "a shortage costs nothing while no question or answer would fail" with scenarios {
  with_relay(() => {
    _ = add_worker("a")
    sent = finish_kept("reader", 1)
    _ = keep("runner")
    _ = receive("a")
    runtime.simulate_memory_shortage(true)
    tell("a", "alive\npage 1 2 4\nlateend 2 0\n")
    tell("a", "page 2 1 {large_body.size}\n{large_body}ready book v1\n")
    expect fetch(sent).text == "page 1 3\nonedone 1\n"
  })
}

test "room is made for a body over 64 KiB as soon as its line arrives" with scenarios {
  with_relay(() => {
    _ = add_worker("a")
    sent = read_kept(1)
    ask("caller")
    expect receive("a") == "start 2 2\nin"
    expect send("late", "hello {other_token}\n") == "welcome\n"
    runtime.simulate_memory_shortage(true)
    size = each(65_536, 65_537)
    (sender, line) = each(("late", "ask book"), ("a", "page 2 1"), ("a", "point 2 0"))
    tell(sender, "{line} {size}\n")
    if size > 65_536 {
      expect_unknown("rejoin {sent}")
    } else {
      expect fetch(sent).text == whole_book
    }
  })
}

test "a body that there's no memory to read fails just its own run's answer, and keeps its worker"
    with scenarios {
  with_relay(() => {
    begin_answer("end 1 0\n")
    ask("second")
    expect send("a", "ready book v1\n") == "start 2 2\nin"
    runtime.simulate_memory_shortage(true)
    (word, after) = each(("page", 1), ("point", 0))
    tell("a", "{word} 1 {after} {large_body.size}\n{large_body}")
    expect receive("second") == ""
    expect send("a", "{word} 2 {after} {large_body.size}\n{large_body}") == "stop 2\n"
    expect send_last("second", "") == "failed relay-full\n"
    tell("a", "ready book v1\n")
  })
}
