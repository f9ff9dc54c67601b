// Answers that lose one worker after another: which losses count, the pauses, and giving up.
import random
import tasks
import server/scenarios { close, connect_to, wait, write_bytes }
import ../main { with_patient_relay, with_relay }
import ./support/clients {
  add_worker, ask, begin_answer, caller_token, first_two_pages, large_body, receive, receive_within,
  resume_at_point, send, send_last, tell, with_one_point, with_two_points, worker_port,
  worker_token,
}

// A free worker on a machine that goes down. Its connection either closes or just goes quiet.
data Casualty { pause_ms: Pause, is_closed: Bool }
type Pause = Int where 0 <= it <= 1800
type Casualties = List<Casualty> where it.size <= 12

// Restarts each worker of a fleet once, while the oldest, numbered 0, is busy with a slow page. The
// answer has to end up on a fresh worker, with its restart point.
fn expect_to_survive_restarts(order: [Int], interval: Duration) {
  with_patient_relay(() => {
    expect begin_answer(with_one_point) == first_two_pages
    for n in 1..order.size { expect add_worker("old{n}") == "" }
    var received = List<Text>()
    for step, n in order {
      close(if n == 0 { "a" } else { "old{n}" })
      received.push(add_worker("fresh{step}"))
      wait(interval)
    }

    wait(2s)
    for step in 0..order.size { received[step].add(receive("fresh{step}")) }
    expect receive("caller") == ""
    expect received.filter(text => text != "") == [resume_at_point]
  })
}

type FleetSize = Int where 2 <= it <= 16
type IntervalMs = Int where 0 <= it <= 5000
type RestartOrder = oldest_first | newest_first | shuffled(seed: u64)

// What "at once" allows for the simulated network.
const moment = 10ms

// How a fleet takes a question that crashes every worker.
data Fragility { size: Size, time_to_crash: Duration = 0s, comes_back: Bool = false }

// What the caller was told and when, and how many workers crashed within a minute.
data Damage { reply: Text, time: Duration, crashes: Int }

fn ask_bad_question(fleet: Fragility) -> Damage {
  for n in 0..fleet.size { expect add_worker("w{n}") == "" }
  expect send("caller", "hello {caller_token}\n") == "welcome\n"
  asked_at = Clock.monotonic()
  ((reply, time), crashes) = tasks.all(
    () => (write_bytes("caller", "ask book 0\n", 1m), Clock.monotonic() - asked_at),
    () => tasks.map_index(fleet.size, n => crash_on_each_run("w{n}", fleet, asked_at + 1m)),
  )
  Damage { reply: reply.bytes().utf8_lossy(), time, crashes: crashes.sum() }
}

// Returns how many times the worker crashed.
fn crash_on_each_run(name: Str, fleet: Fragility, until: MonotonicTime) -> Int {
  var crashes = 0, order = receive_within(name, until - Clock.monotonic())
  while order != "" {
    expect order == "start 1 0\n"
    wait(fleet.time_to_crash)
    close(name)
    crashes += 1
    if not fleet.comes_back { break }
    order = add_worker(name)
    if order == "" { order = receive_within(name, until - Clock.monotonic()) }
  }

  crashes
}

type CrashMs = Int where 0 <= it <= 2500

test "an answer that crashes every worker falls back to earlier points, and then fails"
    with scenarios {
  with_relay(() => {
    begin_answer(with_two_points)
    close("a")
    var orders = List<Text>()
    for _ in 0..9 {
      wait(2s)
      orders.push(add_worker("doomed").lines()[0])
      close("doomed")
    }

    expect orders
      == List<Text>.filled(2, "resume 1 2 2 1")
        + List<Text>.filled(3, "resume 1 1 2 1")
        + List<Text>.filled(4, "start 1 2")
    expect send_last("caller", "") == "failed workers-failing\n"
  })
}

test "a machine that takes a dozen workers down costs no restart point" with scenarios {
  with_relay(() => {
    begin_answer(with_one_point)
    for n in 0..12 { _ = add_worker("w{n}") }
    close("a")
    for n in 0..12 { close("w{n}") }
    wait(2s)
    expect add_worker("b") == resume_at_point
  })
}

test "nor does one that loses power, though its workers time out one by one" with scenarios {
  with_relay(() => {
    begin_answer(with_one_point)
    for n in 0..12 {
      wait(1.5s)
      _ = add_worker("w{n}")
    }

    wait(31s)
    expect receive("caller") == ""
    expect add_worker("b") == resume_at_point
  })
}

test "workers that go down together are one loss, however and whenever the relay finds out" (
  casualties: Casualties,
  is_closed: Bool,
  has_large_input: Bool,
  is_healthy_busy: Bool,
) with scenarios {
  with_relay(() => {
    input = if has_large_input { large_body } else { "in" }
    order = "resume 1 1 {input.size} 1\n{input}P"
    ask("caller", input)
    _ = add_worker("a")
    tell("a", with_one_point)

    // After this loss, the point survives just one more.
    close("a")
    expect add_worker("b") == order
    wait(2s)
    tell("b", "alive\n")
    for n, casualty in casualties {
      wait(1ms * casualty.pause_ms)
      expect add_worker("w{n}") == ""
    }

    // If this one is free, it's the newest, and gets the answer before any of the casualties do.
    connect_to("healthy", worker_port)
    expect send("healthy", "hello {worker_token}\n") == "welcome\n"
    if not is_healthy_busy { tell("healthy", "ready book v1\n") }
    for n, casualty in casualties {
      if casualty.is_closed { close("w{n}") }
    }

    if is_closed { close("b") }
    var received = ""
    for _ in 0..7 {
      wait(9s)
      received.add(send("healthy", "alive\n"))
    }

    if is_healthy_busy { received.add(send("healthy", "ready book v1\n")) }
    expect received == order
  })
}

test "an answer that hangs one worker after another still fails at the tenth" with scenarios {
  with_relay(() => {
    begin_answer("")
    for n in 0..9 {
      wait(20s)
      expect add_worker("w{n}") == ""
      wait(12s)
      expect send("w{n}", "alive\n") == "start 1 2\nin"
    }

    expect receive("caller") == ""
    wait(30s)
    expect send_last("caller", "") == "failed workers-failing\n"
  })
}

test "workers that crash one after another all count, though none has spoken in between"
    with scenarios {
  with_relay(() => {
    begin_answer("")
    for n in 0..9 { _ = add_worker("w{n}") }
    close("a")
    for n in [0, 8, 1, 7, 2, 6, 3, 5, 4] {
      wait(2s)
      close("w{n}")
    }

    expect send_last("caller", "") == "failed workers-failing\n"
  })
}

test "an answer survives twelve workers being restarted oldest first" with scenarios {
  expect_to_survive_restarts(List.filled_by(12, n => n), 2s)
}

test "a rolling restart costs an answer nothing, in any order and at any pace" (
  size: FleetSize,
  restart_order: RestartOrder,
  interval_ms: IntervalMs,
) with scenarios {
  var order = List.filled_by(size, n => n)
  match restart_order {
    :oldest_first => {}
    :newest_first => order.reverse()
    :shuffled(seed) => {
      var rng = random.new(seed)
      rng.shuffle(edit order)
    }
  }

  expect_to_survive_restarts(order, 1ms * interval_ms)
}

test "an answer goes on at once after its first loss, and pauses for 1 to 2 s after its second"
    with scenarios {
  with_relay(() => {
    expect begin_answer(with_one_point) == first_two_pages
    for name in ["b", "c", "d"] { expect add_worker(name) == "" }
    close("a")
    expect receive_within("b", moment) == resume_at_point
    expect add_worker("e") == ""
    wait(2s + 50ms * each(0..20))  // It mustn't matter when the relay's timer last ticked.
    close("b")
    expect receive_within("e", 1s) == ""
    expect receive_within("e", 1s) == resume_at_point
    for name in ["c", "d"] { expect receive(name) == "" }

    // Once the answer has got further, its next loss is a first one again.
    for name in ["f", "g"] { expect add_worker(name) == "" }
    tell("e", "page 1 2 1\nbpage 1 3 1\nc")
    close("e")
    expect receive_within("c", moment) == resume_at_point
  })
}

test "others get the free workers during a pause, and afterward the answer has its place in line"
    with scenarios {
  with_relay(() => {
    expect begin_answer(with_one_point) == first_two_pages
    for name in ["b", "c"] { expect add_worker(name) == "" }
    close("a")
    expect receive("b") == resume_at_point
    close("b")
    ask("second", "two")
    expect receive_within("c", moment) == "start 1 3\ntwo"
    ask("third", "three")
    wait(3s)
    expect send("c", "end 1 0\nready book v1\n") == "resume 2 1 2 1\ninP"
    expect receive("third") == ""
  })
}

test "a caller that leaves during a pause leaves nothing behind" with scenarios {
  with_relay(() => {
    expect begin_answer(with_one_point) == first_two_pages
    for name in ["b", "c"] { expect add_worker(name) == "" }
    close("a")
    expect receive("b") == resume_at_point
    close("b")
    wait(500ms)
    close("caller")
    expect receive_within("c", 3s) == ""
  })
}

test "an answer doesn't wait its half minute again when a worker with another format dies"
    with scenarios {
  with_patient_relay(() => {
    expect begin_answer(with_one_point) == first_two_pages
    for name in ["b", "c"] { expect add_worker(name, "v2") == "" }
    close("a")
    expect receive_within("b", 29.9s) == ""
    expect receive_within("b", 1.1s) == "start 1 2\nin"
    tell("b", "page 1 1 1\na")
    close("b")
    expect receive_within("c", 1s) == ""
    expect receive_within("c", 1s) == "start 1 2\nin"
  })
}

test "a question that crashes its workers at once fails after eleven of forty" with scenarios {
  with_patient_relay(() => {
    damage = ask_bad_question(Fragility { size: 40 })
    expect damage.crashes == 11
    expect damage.reply == "failed workers-failing\n" and 9s <= damage.time <= 20s
  })
}

test "no fleet loses more than eleven workers to one bad question" (
  size: FleetSize,
  crash_ms: CrashMs,
  comes_back: Bool,
) with scenarios {
  with_patient_relay(() => {
    damage = ask_bad_question(Fragility { size, time_to_crash: 1ms * crash_ms, comes_back })
    expect damage.crashes <= 11
    if comes_back or size >= 11 {
      expect damage.reply == "failed workers-failing\n" and damage.crashes >= 10
    } else {
      expect damage.crashes == size
    }
  })
}
