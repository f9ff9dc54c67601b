// When a worker that says nothing counts as dead.
import server/scenarios { wait }
import ../main { with_relay }
import ./support/clients {
  add_worker, ask, begin_answer, receive, resume_at_point, send, send_last, tell, with_one_point,
}

test "a worker that goes silent is replaced, even partway through a page" with scenarios {
  with_relay(() => {
    begin_answer(with_one_point + each("", "page 1", "page 1 3 2\nc"))
    wait(20s)
    expect add_worker("b") == ""
    wait(10s)
    expect receive("b") == resume_at_point
    expect send_last("a", "") == "failed timed-out\n"
    expect receive("caller") == ""
  })
}

test "a slow worker keeps its answer by saying that it's alive, and the caller waits"
    with scenarios {
  with_relay(() => {
    begin_answer("")
    for _ in 0..20 {
      wait(25s)
      tell("a", "alive\n")
    }

    tell("a", "page 1 1 1\naend 1 1\n")
    expect send_last("caller", "") == "page 1 1\nadone 1\n"
  })
}

test "a ready worker that goes silent is given nothing" with scenarios {
  with_relay(() => {
    _ = add_worker("a")
    wait(31s)
    ask("caller")
    expect send_last("a", "") == "failed timed-out\n"
  })
}

test "being given a run doesn't restart a silent worker's time" with scenarios {
  with_relay(() => {
    _ = add_worker("a")
    wait(25s)
    ask("caller")
    expect add_worker("b") == ""
    wait(5s)
    expect receive("b") == "start 1 2\nin"
    expect send_last("a", "") == "start 1 2\ninfailed timed-out\n"
  })
}

test "a worker that speaks after it's given a run has its full time again" with scenarios {
  with_relay(() => {
    _ = add_worker("a")
    wait(25s)
    ask("caller")
    expect send("a", "alive\n") == "start 1 2\nin"
    wait(28s)
    tell("a", "end 1 0\n")
    expect send_last("caller", "") == "done 0\n"
  })
}
