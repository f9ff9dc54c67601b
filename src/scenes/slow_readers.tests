// Workers that are slow to read an order or speak meanwhile, and callers that are slow to read a
// page.
import tasks
import server/scenarios { close, connect_to, send_sigterm, wait }
import ../main { with_relay }
import ./support/clients {
  add_worker, ask, begin_answer, blurt, first_two_pages, large_body, receive, send, send_last, tell,
  with_one_point, worker_port, worker_token,
}

const large_order = "start 1 {large_body.size}\n{large_body}"

// Leaves "a" with most of its order still to be sent.
fn begin_large_order() {
  expect add_worker("a") == ""
  ask("caller", large_body)
}

test "a worker that hangs while it's sent its input or its point is replaced as soon as a silent one"
    with scenarios {
  with_relay(() => {
    (input, state) = each((large_body, "P"), ("in", large_body))
    ask("caller", input)
    _ = add_worker("a")
    tell("a", "page 1 1 1\napoint 1 1 {state.size}\n{state}page 1 2 1\nb")
    _ = add_worker("hung")
    close("a")
    wait(25s)
    expect add_worker("b") == ""
    wait(6s)
    expect receive("b") == "resume 1 1 {input.size} {state.size}\n{input}{state}"
  })
}

test "a worker can finish before it has read its order, and its next order comes after that one"
    with scenarios {
  with_relay(() => {
    begin_large_order()
    begun = blurt("a", "page 1 1 3\noneend 1 1\nready book v1\n")
    expect send_last("caller", "") == "page 1 3\nonedone 1\n"
    ask("second", "other")
    expect begun + receive("a") == "{large_order}start 2 5\nother"
  })
}

test "a worker can reject a point before it has read it, and still gets all of that order"
    with scenarios {
  with_relay(() => {
    state = "01234567".repeat(1 << 20)
    expect begin_answer("page 1 1 1\napoint 1 1 {state.size}\n{state}page 1 2 1\nb")
      == first_two_pages
    close("a")
    connect_to("b", worker_port)
    expect send("b", "hello {worker_token}\n") == "welcome\n"
    expect blurt("b", "ready book v1\n") == ""
    wait(1s)
    begun = blurt("b", "bad-point 1\nready book v1\n")
    expect begun.starts_with("resume 1 1 2 ") and begun.size < state.size
    wait(1s)
    expect begun + receive("b") == "resume 1 1 2 {state.size}\nin{state}start 2 2\nin"
    expect receive("caller") == ""
  })
}

test "the pages of a worker that stops reading its order stay" with scenarios {
  with_relay(() => {
    begin_large_order()
    _ = blurt("a", with_one_point + each("", "page 1 3 2\nc"))
    wait(25s)
    expect add_worker("b") == ""
    wait(6s)
    expect receive("b") == "resume 1 1 {large_body.size} 1\n{large_body}P"
    expect receive("caller") == first_two_pages
    expect send_last("a", "") == ""
  })
}

test "a message during an order restarts a worker's time" with scenarios {
  with_relay(() => {
    expect add_worker("a") == ""
    wait(25s)
    ask("caller", large_body)
    begun = blurt("a", "alive\n")
    wait(20s)
    expect begun + receive("a") == large_order
    wait(28s)
    tell("a", "end 1 0\n")
    expect send_last("caller", "") == "done 0\n"
  })
}

test "a refusal never lands inside an order" with scenarios {
  with_relay(() => {
    begin_large_order()
    begun = blurt("a", "hurry\n")
    wait(2s)
    expect begun + send_last("a", "") == "{large_order}failed bad-message\n"
  })
}

test "a shutdown waits for a worker to read the order that it's partway through" with scenarios {
  with_relay(() => {
    begin_large_order()
    (_, received) = tasks.all(send_sigterm, () => {
      wait(2s)
      send_last("a", "")
    })

    expect received.trim_suffix("failed shutting-down\n").trim_suffix("stop 1\n") == large_order
    expect received.ends_with("failed shutting-down\n")
  })
}

test "a caller that stops reading holds up no worker, and is dropped after a minute"
    with scenarios {
  with_relay(() => {
    begin_answer("")
    tell("a", "page 1 1 {large_body.size}\n{large_body}page 1 2 1\nb")
    for _ in 0..2 {
      wait(25s)
      tell("a", "alive\n")
    }

    wait(10s)
    expect receive("a") == "stop 1\n"
    expect send_last("caller", "") == ""  // The reset takes the unread half of a page with it.
  })
}

test "a shutdown waits for a caller to read the page that it's partway through" with scenarios {
  with_relay(() => {
    begin_answer("")
    tell("a", "page 1 1 {large_body.size}\n{large_body}")
    (_, received) = tasks.all(send_sigterm, () => {
      wait(2s)
      send_last("caller", "")
    })

    expect received == "page 1 {large_body.size}\n{large_body}failed shutting-down\n"
  })
}
