// Signing in, asking and streaming, and what happens to a client that breaks the rules.
import server/scenarios { close, connect_to, wait, write_bytes }
import ../main { with_relay }
import ./support/clients {
  add_worker, ask, begin_answer, caller_token, other_token, receive, send, send_last, tell,
  worker_port, worker_token,
}

test "callers and workers sign in on their own ports" with scenarios {
  with_relay(() => {
    expect send("caller", "hello {caller_token}\n") == "welcome\n"
    connect_to("worker", worker_port)
    expect send("worker", "hello {worker_token}\n") == "welcome\n"
  })
}

test "one side's token is no good on the other's port" with scenarios {
  with_relay(() => {
    expect send_last("caller", "hello {worker_token}\n") == "failed bad-token\n"
    connect_to("worker", worker_port)
    expect send_last("worker", "hello {caller_token}\n") == "failed bad-token\n"
  })
}

test "a connection has to begin by signing in" with scenarios {
  with_relay(() => {
    expect send_last("rude", "ask book 0\n") == "failed bad-message\n"
    expect send_last("wordy", "hello {"x".repeat(2000)}\n") == "failed too-large\n"
  })
}

test "pages reach the caller as they come, and the worker goes on to the next caller"
    with scenarios {
  with_relay(() => {
    expect begin_answer("page 1 1 3\none") == "page 1 3\none"
    ask("second", "other")
    expect send("a", "page 1 2 4\nt\nwoend 1 2\nready book v1\n") == "start 2 5\nother"
    expect send_last("caller", "") == "page 2 4\nt\nwodone 2\n"
    tell("a", "end 2 0\n")
    expect send_last("second", "") == "done 0\n"
  })
}

test "a question waits for a worker of its kind" with scenarios {
  with_relay(() => {
    expect add_worker("a") == ""
    expect send("caller", "hello {caller_token}\nask map 0\n") == "welcome\n"
    expect receive("a") == ""
    expect send("a", "ready map v1\n") == "start 1 0\n"
  })
}

test "a page is held back until its last byte has come" with scenarios {
  with_relay(() => {
    expect begin_answer("page 1 1 3\non") == ""
    tell("a", "e")
    expect receive("caller") == "page 1 3\none"
  })
}

test "a caller that leaves stops its worker, whose late pages go to nobody" with scenarios {
  with_relay(() => {
    begin_answer("")
    ask("second", "other")
    close("caller")
    expect receive("a") == "stop 1\n"
    expect send("a", "page 1 1 4\nlateready book v1\n") == "start 2 5\nother"
    tell("a", "page 1 1 4\nlatepage 2 1 3\nnew")
    expect receive("second") == "page 1 3\nnew"
  })
}

test "a worker that breaks the protocol is dropped, and the caller gets nothing of it"
    with scenarios {
  with_relay(() => {
    begin_answer("page 1 1 3\none")
    message = each(
      "page 1 1 3\none",
      "page 1 3 5\nthree",
      "page 2 2 3\ntwo",
      "page 1 2 -3\n",
      "page 1 2 99999999999999999999\n",
      "point 1 2 1\nS",
      "end 1 2\n",
      "bad-point 1\n",
      "ready book v1\n",
      "page 0 2 3\ntwo",
      "page 1 2\n",
      "page 1 2 {1 << 60}\n",
      "hurry\n",
      "\n",
    )
    expect send_last("a", message) == "failed bad-message\n"
    expect add_worker("b") == "start 1 2\nin"
    expect receive("caller") == ""
  })
}

test "a caller has to send one question, and nothing after it" with scenarios {
  with_relay(() => {
    message = each(
      "ask book\n",
      "ask book x\n",
      "tell book 0\n",
      "ask book 1\nab",
      "keep book\n",
      "rejoin\n",
      "forget a b\n",
    )
    expect send_last("caller", "hello {caller_token}\n{message}") == "welcome\nfailed bad-message\n"
    expect add_worker("a") == ""
  })
}

test "a line may end in CR LF, and has to be UTF-8" with scenarios {
  with_relay(() => {
    expect begin_answer("page 1 1 2\r\n\r\n") == "page 1 2\n\r\n"
    _ = add_worker("b")
    reply = write_bytes("b", concat(["ready book ", [0xff], "\n"]), 1s)
    expect reply.is_closed() and reply.bytes() == "failed bad-message\n".bytes
  })
}

test "a body over the limit is refused before it's read" with scenarios {
  with_relay(() => {
    too_large = (64 << 20) + 1
    expect send_last("greedy", "hello {caller_token}\nask book {too_large}\n")
      == "welcome\nfailed too-large\n"
    begin_answer("")
    expect send_last("a", "page 1 1 {too_large}\n") == "failed too-large\n"
  })
}

test "a line may have 1,024 bytes, and no more" with scenarios {
  with_relay(() => {
    _ = add_worker("a")
    tell("a", "{"alive".pad_end(1024)}\n")
    expect send_last("a", "{"alive".pad_end(1025)}\n") == "failed too-large\n"
  })
}

test "a caller has a minute to ask" with scenarios {
  with_relay(() => {
    expect send("caller", "hello {caller_token}\n") == "welcome\n"
    wait(58s)
    expect receive("caller") == ""
    wait(2s)
    expect send_last("caller", "") == "failed timed-out\n"
  })
}

test "what a caller gets doesn't depend on what another has asked or been sent" with scenarios {
  with_relay(() => {
    secret = each("in", "other")
    ask("other", secret, other_token)
    _ = add_worker("b")
    tell("b", "page 1 1 {secret.size}\n{secret}point 1 1 1\nSpage 1 2 1\ns")
    expect begin_answer("page 1 1 2\nin") == "page 1 2\nin"
    tell("a", "end 1 1\n")
    expect send_last("caller", "") == "done 1\n"
  })
}
