// These tests run the real main on a simulated network and clock, and play its callers and workers.
import random
import runtime
import tasks
import server/scenarios {
  checkpoint, close, connect_to, run_command, send_sigterm, start, wait, write_bytes,
  write_bytes_until,
}
import ./scenes/support/bookmarks {
  begin_kept, expect_unknown, fetch, finish_kept, keep, read_kept, rejoin, unmark, whole_book,
}
import ./scenes/support/clients {
  add_worker, ask, begin_answer, blurt, caller_token, first_two_pages, large_body, other_token,
  receive, receive_within, resume_at_point, send, send_last, tell, with_one_point, with_two_points,
  worker_port, worker_token,
}

pub const relay_settings: List<Text> = [
  "CALLER_TOKENS=press:{caller_token},school:{other_token}",
  "WORKER_TOKENS=layout:{worker_token}",
  "--callers=127.0.0.1:8090",
  "--workers=127.0.0.1:{worker_port}",
]

pub fn with_relay(scenario: fn()) { scenarios.run(main, settings: relay_settings, scenario) }

// For a long scene, whose workers would otherwise have to keep saying that they're alive.
pub fn with_patient_relay(scenario: fn()) {
  scenarios.run(main, settings: relay_settings + ["--silence=1h"], scenario)
}

pub fn with_brief_keep(scenario: fn()) {
  scenarios.run(main, settings: relay_settings + ["--keep=3s"], scenario)
}

test "a worker that goes silent is replaced, even partway through a page" with scenarios {
  with_relay(() => {
    begin_answer(with_one_point + each("", "page 1", "page 1 3 2\nc"))
    wait(20s)
    expect add_worker("b") == ""
    wait(10s)
    expect receive("b") == resume_at_point
    expect send_last("a", "") == "failed timed-out\n"
    expect receive("caller") == ""
  })
}

test "a slow worker keeps its answer by saying that it's alive, and the caller waits"
    with scenarios {
  with_relay(() => {
    begin_answer("")
    for _ in 0..20 {
      wait(25s)
      tell("a", "alive\n")
    }

    tell("a", "page 1 1 1\naend 1 1\n")
    expect send_last("caller", "") == "page 1 1\nadone 1\n"
  })
}

test "a ready worker that goes silent is given nothing" with scenarios {
  with_relay(() => {
    _ = add_worker("a")
    wait(31s)
    ask("caller")
    expect send_last("a", "") == "failed timed-out\n"
  })
}

test "being given a run doesn't restart a silent worker's time" with scenarios {
  with_relay(() => {
    _ = add_worker("a")
    wait(25s)
    ask("caller")
    expect add_worker("b") == ""
    wait(5s)
    expect receive("b") == "start 1 2\nin"
    expect send_last("a", "") == "start 1 2\ninfailed timed-out\n"
  })
}

test "a worker that speaks after it's given a run has its full time again" with scenarios {
  with_relay(() => {
    _ = add_worker("a")
    wait(25s)
    ask("caller")
    expect send("a", "alive\n") == "start 1 2\nin"
    wait(28s)
    tell("a", "end 1 0\n")
    expect send_last("caller", "") == "done 0\n"
  })
}

test "an answer that crashes every worker falls back to earlier points, and then fails"
    with scenarios {
  with_relay(() => {
    begin_answer(with_two_points)
    close("a")
    var orders = List<Text>()
    for _ in 0..9 {
      wait(2s)
      orders.push(add_worker("doomed").lines()[0])
      close("doomed")
    }

    expect orders
      == List<Text>.filled(2, "resume 1 2 2 1")
        + List<Text>.filled(3, "resume 1 1 2 1")
        + List<Text>.filled(4, "start 1 2")
    expect send_last("caller", "") == "failed workers-failing\n"
  })
}

test "a machine that takes a dozen workers down costs no restart point" with scenarios {
  with_relay(() => {
    begin_answer(with_one_point)
    for n in 0..12 { _ = add_worker("w{n}") }
    close("a")
    for n in 0..12 { close("w{n}") }
    wait(2s)
    expect add_worker("b") == resume_at_point
  })
}

test "nor does one that loses power, though its workers time out one by one" with scenarios {
  with_relay(() => {
    begin_answer(with_one_point)
    for n in 0..12 {
      wait(1.5s)
      _ = add_worker("w{n}")
    }

    wait(31s)
    expect receive("caller") == ""
    expect add_worker("b") == resume_at_point
  })
}

// A free worker on a machine that goes down. Its connection either closes or just goes quiet.
data Casualty { pause_ms: Pause, is_closed: Bool }
type Pause = Int where 0 <= it <= 1800
type Casualties = List<Casualty> where it.size <= 12

test "workers that go down together are one loss, however and whenever the relay finds out" (
  casualties: Casualties,
  is_closed: Bool,
  has_large_input: Bool,
  is_healthy_busy: Bool,
) with scenarios {
  with_relay(() => {
    input = if has_large_input { large_body } else { "in" }
    order = "resume 1 1 {input.size} 1\n{input}P"
    ask("caller", input)
    _ = add_worker("a")
    tell("a", with_one_point)

    // After this loss, the point survives just one more.
    close("a")
    expect add_worker("b") == order
    wait(2s)
    tell("b", "alive\n")
    for n, casualty in casualties {
      wait(1ms * casualty.pause_ms)
      expect add_worker("w{n}") == ""
    }

    // If this one is free, it's the newest, and gets the answer before any of the casualties do.
    connect_to("healthy", worker_port)
    expect send("healthy", "hello {worker_token}\n") == "welcome\n"
    if not is_healthy_busy { tell("healthy", "ready book v1\n") }
    for n, casualty in casualties {
      if casualty.is_closed { close("w{n}") }
    }

    if is_closed { close("b") }
    var received = ""
    for _ in 0..7 {
      wait(9s)
      received.add(send("healthy", "alive\n"))
    }

    if is_healthy_busy { received.add(send("healthy", "ready book v1\n")) }
    expect received == order
  })
}

test "an answer that hangs one worker after another still fails at the tenth" with scenarios {
  with_relay(() => {
    begin_answer("")
    for n in 0..9 {
      wait(20s)
      expect add_worker("w{n}") == ""
      wait(12s)
      expect send("w{n}", "alive\n") == "start 1 2\nin"
    }

    expect receive("caller") == ""
    wait(30s)
    expect send_last("caller", "") == "failed workers-failing\n"
  })
}

test "workers that crash one after another all count, though none has spoken in between"
    with scenarios {
  with_relay(() => {
    begin_answer("")
    for n in 0..9 { _ = add_worker("w{n}") }
    close("a")
    for n in [0, 8, 1, 7, 2, 6, 3, 5, 4] {
      wait(2s)
      close("w{n}")
    }

    expect send_last("caller", "") == "failed workers-failing\n"
  })
}

// Restarts each worker of a fleet once, while the oldest, numbered 0, is busy with a slow page. The
// answer has to end up on a fresh worker, with its restart point.
fn expect_to_survive_restarts(order: [Int], interval: Duration) {
  with_patient_relay(() => {
    expect begin_answer(with_one_point) == first_two_pages
    for n in 1..order.size { expect add_worker("old{n}") == "" }
    var received = List<Text>()
    for step, n in order {
      close(if n == 0 { "a" } else { "old{n}" })
      received.push(add_worker("fresh{step}"))
      wait(interval)
    }

    wait(2s)
    for step in 0..order.size { received[step].add(receive("fresh{step}")) }
    expect receive("caller") == ""
    expect received.filter(text => text != "") == [resume_at_point]
  })
}

test "an answer survives twelve workers being restarted oldest first" with scenarios {
  expect_to_survive_restarts(List.filled_by(12, n => n), 2s)
}

type FleetSize = Int where 2 <= it <= 16
type IntervalMs = Int where 0 <= it <= 5000
type RestartOrder = oldest_first | newest_first | shuffled(seed: u64)

test "a rolling restart costs an answer nothing, in any order and at any pace" (
  size: FleetSize,
  restart_order: RestartOrder,
  interval_ms: IntervalMs,
) with scenarios {
  var order = List.filled_by(size, n => n)
  match restart_order {
    :oldest_first => {}
    :newest_first => order.reverse()
    :shuffled(seed) => {
      var rng = random.new(seed)
      rng.shuffle(edit order)
    }
  }

  expect_to_survive_restarts(order, 1ms * interval_ms)
}

// What "at once" allows for the simulated network.
const moment = 10ms

test "an answer goes on at once after its first loss, and pauses for 1 to 2 s after its second"
    with scenarios {
  with_relay(() => {
    expect begin_answer(with_one_point) == first_two_pages
    for name in ["b", "c", "d"] { expect add_worker(name) == "" }
    close("a")
    expect receive_within("b", moment) == resume_at_point
    expect add_worker("e") == ""
    wait(2s + 50ms * each(0..20))  // It mustn't matter when the relay's timer last ticked.
    close("b")
    expect receive_within("e", 1s) == ""
    expect receive_within("e", 1s) == resume_at_point
    for name in ["c", "d"] { expect receive(name) == "" }

    // Once the answer has got further, its next loss is a first one again.
    for name in ["f", "g"] { expect add_worker(name) == "" }
    tell("e", "page 1 2 1\nbpage 1 3 1\nc")
    close("e")
    expect receive_within("c", moment) == resume_at_point
  })
}

test "others get the free workers during a pause, and afterward the answer has its place in line"
    with scenarios {
  with_relay(() => {
    expect begin_answer(with_one_point) == first_two_pages
    for name in ["b", "c"] { expect add_worker(name) == "" }
    close("a")
    expect receive("b") == resume_at_point
    close("b")
    ask("second", "two")
    expect receive_within("c", moment) == "start 1 3\ntwo"
    ask("third", "three")
    wait(3s)
    expect send("c", "end 1 0\nready book v1\n") == "resume 2 1 2 1\ninP"
    expect receive("third") == ""
  })
}

test "a caller that leaves during a pause leaves nothing behind" with scenarios {
  with_relay(() => {
    expect begin_answer(with_one_point) == first_two_pages
    for name in ["b", "c"] { expect add_worker(name) == "" }
    close("a")
    expect receive("b") == resume_at_point
    close("b")
    wait(500ms)
    close("caller")
    expect receive_within("c", 3s) == ""
  })
}

test "an answer doesn't wait its half minute again when a worker with another format dies"
    with scenarios {
  with_patient_relay(() => {
    expect begin_answer(with_one_point) == first_two_pages
    for name in ["b", "c"] { expect add_worker(name, "v2") == "" }
    close("a")
    expect receive_within("b", 29.9s) == ""
    expect receive_within("b", 1.1s) == "start 1 2\nin"
    tell("b", "page 1 1 1\na")
    close("b")
    expect receive_within("c", 1s) == ""
    expect receive_within("c", 1s) == "start 1 2\nin"
  })
}

// How a fleet takes a question that crashes every worker.
data Fragility { size: Size, time_to_crash: Duration = 0s, comes_back: Bool = false }

// What the caller was told and when, and how many workers crashed within a minute.
data Damage { reply: Text, time: Duration, crashes: Int }

fn ask_bad_question(fleet: Fragility) -> Damage {
  for n in 0..fleet.size { expect add_worker("w{n}") == "" }
  expect send("caller", "hello {caller_token}\n") == "welcome\n"
  asked_at = Clock.monotonic()
  ((reply, time), crashes) = tasks.all(
    () => (write_bytes("caller", "ask book 0\n", 1m), Clock.monotonic() - asked_at),
    () => tasks.map_index(fleet.size, n => crash_on_each_run("w{n}", fleet, asked_at + 1m)),
  )
  Damage { reply: reply.bytes().utf8_lossy(), time, crashes: crashes.sum() }
}

// Returns how many times the worker crashed.
fn crash_on_each_run(name: Str, fleet: Fragility, until: MonotonicTime) -> Int {
  var crashes = 0, order = receive_within(name, until - Clock.monotonic())
  while order != "" {
    expect order == "start 1 0\n"
    wait(fleet.time_to_crash)
    close(name)
    crashes += 1
    if not fleet.comes_back { break }
    order = add_worker(name)
    if order == "" { order = receive_within(name, until - Clock.monotonic()) }
  }

  crashes
}

test "a question that crashes its workers at once fails after eleven of forty" with scenarios {
  with_patient_relay(() => {
    damage = ask_bad_question(Fragility { size: 40 })
    expect damage.crashes == 11
    expect damage.reply == "failed workers-failing\n" and 9s <= damage.time <= 20s
  })
}

type CrashMs = Int where 0 <= it <= 2500

test "no fleet loses more than eleven workers to one bad question" (
  size: FleetSize,
  crash_ms: CrashMs,
  comes_back: Bool,
) with scenarios {
  with_patient_relay(() => {
    damage = ask_bad_question(Fragility { size, time_to_crash: 1ms * crash_ms, comes_back })
    expect damage.crashes <= 11
    if comes_back or size >= 11 {
      expect damage.reply == "failed workers-failing\n" and damage.crashes >= 10
    } else {
      expect damage.crashes == size
    }
  })
}

test "--silence sets how long a worker may be silent, and can't be 0" with scenarios {
  with_relay(() => {
    addresses = "--callers=127.0.0.1:8090 --workers=127.0.0.1:{worker_port}"
    start("{addresses} --silence=2m".words().map(word => copy word))
    _ = add_worker("a")
    wait(118s)
    expect receive("a") == ""
    wait(2s)
    expect send_last("a", "") == "failed timed-out\n"
    send_sigterm()
    expect run_command("{addresses} --silence=0s").exit_code == 2
  })
}

test "a shutdown tells both sides, and doesn't wait for the answer" with scenarios {
  with_relay(() => {
    begin_answer("page 1 1 1\na")
    since = checkpoint()
    send_sigterm()
    expect since.exit_codes() == [0]
    expect checkpoint().at - since.at < 3000
    expect send_last("caller", "") == "failed shutting-down\n"
    expect send_last("a", "").ends_with("failed shutting-down\n")
  })
}

test "a worker that hangs while it's sent its input or its point is replaced as soon as a silent one"
    with scenarios {
  with_relay(() => {
    (input, state) = each((large_body, "P"), ("in", large_body))
    ask("caller", input)
    _ = add_worker("a")
    tell("a", "page 1 1 1\napoint 1 1 {state.size}\n{state}page 1 2 1\nb")
    _ = add_worker("hung")
    close("a")
    wait(25s)
    expect add_worker("b") == ""
    wait(6s)
    expect receive("b") == "resume 1 1 {input.size} {state.size}\n{input}{state}"
  })
}

const large_order = "start 1 {large_body.size}\n{large_body}"

// Leaves "a" with most of its order still to be sent.
fn begin_large_order() {
  expect add_worker("a") == ""
  ask("caller", large_body)
}

test "a worker can finish before it has read its order, and its next order comes after that one"
    with scenarios {
  with_relay(() => {
    begin_large_order()
    begun = blurt("a", "page 1 1 3\noneend 1 1\nready book v1\n")
    expect send_last("caller", "") == "page 1 3\nonedone 1\n"
    ask("second", "other")
    expect begun + receive("a") == "{large_order}start 2 5\nother"
  })
}

test "the pages of a worker that stops reading its order stay" with scenarios {
  with_relay(() => {
    begin_large_order()
    _ = blurt("a", with_one_point + each("", "page 1 3 2\nc"))
    wait(25s)
    expect add_worker("b") == ""
    wait(6s)
    expect receive("b") == "resume 1 1 {large_body.size} 1\n{large_body}P"
    expect receive("caller") == first_two_pages
    expect send_last("a", "") == ""
  })
}

test "a message during an order restarts a worker's time" with scenarios {
  with_relay(() => {
    expect add_worker("a") == ""
    wait(25s)
    ask("caller", large_body)
    begun = blurt("a", "alive\n")
    wait(20s)
    expect begun + receive("a") == large_order
    wait(28s)
    tell("a", "end 1 0\n")
    expect send_last("caller", "") == "done 0\n"
  })
}

test "a refusal never lands inside an order" with scenarios {
  with_relay(() => {
    begin_large_order()
    begun = blurt("a", "hurry\n")
    wait(2s)
    expect begun + send_last("a", "") == "{large_order}failed bad-message\n"
  })
}

test "a shutdown waits for a worker to read the order that it's partway through" with scenarios {
  with_relay(() => {
    begin_large_order()
    (_, received) = tasks.all(send_sigterm, () => {
      wait(2s)
      send_last("a", "")
    })

    expect received.trim_suffix("failed shutting-down\n").trim_suffix("stop 1\n") == large_order
    expect received.ends_with("failed shutting-down\n")
  })
}

test "a caller that stops reading holds up no worker, and is dropped after a minute"
    with scenarios {
  with_relay(() => {
    begin_answer("")
    tell("a", "page 1 1 {large_body.size}\n{large_body}page 1 2 1\nb")
    for _ in 0..2 {
      wait(25s)
      tell("a", "alive\n")
    }

    wait(10s)
    expect receive("a") == "stop 1\n"
    expect send_last("caller", "") == ""  // The reset takes the unread half of a page with it.
  })
}

test "a shutdown waits for a caller to read the page that it's partway through" with scenarios {
  with_relay(() => {
    begin_answer("")
    tell("a", "page 1 1 {large_body.size}\n{large_body}")
    (_, received) = tasks.all(send_sigterm, () => {
      wait(2s)
      send_last("caller", "")
    })

    expect received == "page 1 {large_body.size}\n{large_body}failed shutting-down\n"
  })
}

test "the log tells of failovers, and has no token, question, page or point" with scenarios {
  with_relay(() => {
    since = checkpoint()
    _ = send_last("stranger", "hello private-guess\n")
    ask("caller", "private-input")
    _ = add_worker("a")
    tell("a", "page 1 1 9\nprivate-apoint 1 1 9\nprivate-Ppage 1 2 9\nprivate-b")
    _ = send_last("a", "private-nonsense\n")
    _ = add_worker("b")
    _ = send("b", "page 1 2 9\nprivate-Bready book v1\n")
    tell("b", "page 2 1 9\nprivate-apage 2 2 9\nprivate-B")
    expect since.was_logged("lost worker") and since.was_logged("discarded")
    for text in ["private", caller_token, worker_token] {
      expect since.places_reached(text).is_empty()
    }
  })
}

test "a token's owner may have a thousand questions open, whatever others have" with scenarios {
  with_relay(() => {
    _ = tasks.map_index(1000, n => ask("caller{n}"))
    expect send_last("extra", "hello {caller_token}\nask book 0\n")
      == "welcome\nfailed too-many-questions\n"
    ask("other", token: other_token)
    close("caller0")
    ask("next")
  })
}

// Kept answers

test "each notice of a kept answer has a bookmark" with scenarios {
  with_relay(() => {
    _ = begin_kept()
    close("a")
    _ = add_worker("b")
    (report, ending) = each(("end 1 3\n", "done 3\n"), ("bad-input 1\n", "failed bad-input\n"))
    tell("b", "page 1 2 3\ntwopage 1 3 1\nC{report}")
    expect unmark(send_last("caller", "")).text == "discard 3 3\npage 3 1\nC{ending}"
  })
}

test "a kept answer keeps its worker when its connection ends, with no bookmark on a goodbye"
    with scenarios {
  with_relay(() => {
    _ = begin_kept()
    if each(true, false) {
      close("caller")
    } else {
      expect send_last("caller", "more\n") == "failed bad-message\n"
    }

    tell("a", "page 1 4 4\nfour")
    close("a")
    expect add_worker("b") == resume_at_point
  })
}

test "a shutdown doesn't wait for a kept answer" with scenarios {
  with_relay(() => {
    _ = begin_kept()
    since = checkpoint()
    send_sigterm()
    expect since.exit_codes() == [0] and checkpoint().at - since.at < 3000
    expect send_last("caller", "") == "failed shutting-down\n"
  })
}

test "a caller carries on from any of its bookmarks" with scenarios {
  with_relay(() => {
    marks = begin_kept()
    close("caller")
    tell("a", "page 1 4 4\nfourend 1 4\n")
    expect fetch(marks[2]).text == "page 3 5\nthreepage 4 4\nfourdone 4\n"
    whole = fetch(marks[0])
    expect whole.text == "page 1 3\nonepage 2 3\ntwopage 3 5\nthreepage 4 4\nfourdone 4\n"
    expect fetch(whole.bookmarks[4]).text == "done 4\n"
  })
}

// Has "b" take over from "a" while the caller is away, and replace its third page.
fn replace_third_page() {
  close("caller")
  expect add_worker("b") == ""
  close("a")
  expect receive("b") == resume_at_point
  tell("b", "page 1 2 3\ntwopage 1 3 5\nTHREEpage 1 4 4\nFOUR")
}

test "a rejoin discards just the pages of that copy that have been cut since" with scenarios {
  with_relay(() => {
    marks = begin_kept()
    replace_third_page()
    new_pages = "page 3 5\nTHREEpage 4 4\nFOUR"
    reply = fetch(marks[3])
    expect reply.text == "discard 3 3\n{new_pages}"
    expect fetch(marks[3]).text == reply.text
    expect fetch(marks[2]).text == new_pages
    expect fetch(reply.bookmarks[0]).text == new_pages
    expect fetch(reply.bookmarks[1]).text == "page 4 4\nFOUR"
  })
}

test "one discard covers all the cuts since a bookmark" with scenarios {
  with_relay(() => {
    marks = begin_kept()
    replace_third_page()
    later_marks = fetch(marks[3]).bookmarks
    expect add_worker("c") == ""
    close("b")
    expect receive("c") == resume_at_point
    expect send("c", "page 1 2 3\nTWO") == "stop 1\n"
    expect send("c", "ready book v1\n") == "start 2 2\nin"
    tell("c", "page 2 1 3\nonepage 2 2 3\nTWOend 2 2\n")
    rest = "page 2 3\nTWOdone 2\n"
    expect fetch(later_marks[2]).text == "discard 2 4\n{rest}"
    expect fetch(marks[3]).text == "discard 2 3\n{rest}"
    expect fetch(marks[1]).text == rest
  })
}

test "a kept question holds its place in line, and its failure waits for its caller"
    with scenarios {
  with_relay(() => {
    mark = keep("caller")
    close("caller")
    ask("other", "", other_token)
    expect add_worker("a") == "start 1 2\nin"
    tell("a", "page 1 1 3\nonebad-input 1\n")
    expect fetch(mark).text == "page 1 3\nonefailed bad-input\n"
    expect send("a", "ready book v1\n") == "start 2 0\n"
    tell("a", "page 2 1 3\nhis")
    expect receive("other") == "page 1 3\nhis"
    close("other")
    expect receive("a") == "stop 2\n"
  })
}

test "a rejoin replaces the answer's connection, whose going has no effect" with scenarios {
  with_relay(() => {
    marks = begin_kept()
    expect rejoin("second", marks[3]).text == ""
    expect send_last("caller", "") == "failed replaced\n"
    close("caller")
    tell("a", "page 1 4 4\nfour")
    expect unmark(receive("second")).text == "page 4 4\nfour"
  })
}

test "of several that rejoin at the same time, one is left with the whole book" with scenarios {
  with_relay(() => {
    marks = begin_kept()
    pages = ["page 1 3\none", "page 2 3\ntwo", "page 3 5\nthree", "page 4 4\nfour"]
    replies = simulate(only: [], () => {
      (received, _) = tasks.all(
        () => tasks.map_index(3, n => {
          send("caller{n}", "hello {caller_token}\nrejoin {marks[n]}\n") + receive("caller{n}")
        }),
        () => tell("a", "page 1 4 4\nfour"),
      )
      received
    })

    expect replies.count(reply => reply.ends_with("failed replaced\n")) == 2
    for n, reply in replies {
      text = unmark(reply.trim_suffix("failed replaced\n")).text
      whole = "kept\n" + pages[n..].join("")
      expect if reply.ends_with("failed replaced\n") {
        whole.starts_with(text)
      } else {
        text == whole
      }
    }
  })
}

test "only its owner can rejoin or forget an answer, and only from a copy that it could have"
    with scenarios {
  with_relay(() => {
    marks = begin_kept()
    verb = each("rejoin", "forget")
    expect_unknown("{verb} {marks[3]}", other_token)
    for word in [
      "nonsense",
      marks[3][..marks[3].size - 1],
      "4{marks[3][1..]}",
      "3.1{marks[3][3..]}",
    ] {
      expect_unknown("{verb} {word}")
    }

    tell("a", "page 1 4 4\nfour")
    expect unmark(receive("caller")).text == "page 4 4\nfour"
  })
}

test "a bookmark from before a restart names nothing" with scenarios {
  with_relay(() => {
    marks = begin_kept()
    send_sigterm()
    for name in ["caller", "a"] { close(name) }
    start([])
    _ = begin_kept()
    for mark in marks { expect_unknown("rejoin {mark}") }
  })
}

test "a rejoin doesn't wait for a stuck connection, and no line lands inside that one's page"
    with scenarios {
  with_relay(() => {
    marks = begin_kept()
    page = "page 4 {large_body.size}\n{large_body}"
    tell("a", "page 1 4 {large_body.size}\n{large_body}")
    reply = write_bytes_until(
      "second",
      "hello {caller_token}\nrejoin {marks[3]}\n",
      500ms,
      reply => { reply.bytes().size > large_body.size },
    )

    expect unmark(reply.bytes().utf8_lossy()).text == "kept\n{page}"
    if each(true, false) {
      rest = send_last("caller", "").strip_suffix("failed replaced\n") else panic("no goodbye")
      expect unmark(rest).text == page
    } else {
      wait(1.5s)
      expect send_last("caller", "") == ""  // The reset takes the unread half of a page with it.
    }

    tell("a", "end 1 4\n")
    expect unmark(send_last("second", "")).text == "done 4\n"
  })
}

fn forget(mark: Str, token: Str = caller_token) {
  expect send_last("forgetter", "hello {token}\nforget {mark}\n") == "welcome\nforgotten\n"
  close("forgetter")
}

test "forgetting an answer stops its worker and ends its connection" with scenarios {
  with_relay(() => {
    marks = begin_kept()
    forget(marks[each(0..4)])
    expect receive("a") == "stop 1\n"
    expect send_last("caller", "") == "failed forgotten\n"
    expect_unknown("rejoin {marks[3]}")
    expect_unknown("forget {marks[3]}")
  })
}

test "forgetting an answer resets a connection that's stuck" with scenarios {
  with_relay(() => {
    marks = begin_kept()
    tell("a", "page 1 4 {large_body.size}\n{large_body}")
    forget(marks[0])
    wait(1.5s)
    expect send_last("caller", "") == ""
  })
}

test "a second token of the same owner can rejoin and forget" with scenarios {
  settings = ["CALLER_TOKENS=press:{caller_token},press:{other_token}"] + relay_settings[1..]
  scenarios.run(main, settings: settings, () => {
    mark = keep("caller")
    expect send("second", "hello {other_token}\nrejoin {mark}\n") == "welcome\nkept {mark}\n"
    forget(mark, other_token)
    expect add_worker("a") == ""
  })
}

test "an answer is forgotten once it has had no connection for --keep at a stretch" with scenarios {
  with_brief_keep(() => {
    marks = begin_kept()
    close("caller")
    wait(2s)
    _ = rejoin("second", marks[3])
    wait(5s + 100ms * each(0..5))  // It mustn't matter when the relay's timer last ticked.
    close("second")
    expect receive_within("a", 2.99s) == ""
    expect receive_within("a", 2s) == "stop 1\n"
    expect_unknown("rejoin {marks[3]}")
  })
}

test "a connection that was replaced doesn't start that time, and a refused one doesn't restart it"
    with scenarios {
  with_brief_keep(() => {
    marks = begin_kept()
    _ = rejoin("second", marks[3])
    close("caller")
    expect receive_within("a", 10s) == ""
    close("second")
    wait(2.5s)
    expect_unknown("rejoin {marks[3]}", other_token)
    expect receive_within("a", 2s) == "stop 1\n"
  })
}

test "an answer is kept for ten minutes by default, whether it's waiting or has ended"
    with scenarios {
  with_relay(() => {
    mark = keep("caller")
    has_ended = each(false, true)
    if has_ended {
      _ = add_worker("a")
      tell("a", "end 1 0\n")
    }

    close("caller")
    wait(598s)
    expect fetch(mark).text == if has_ended { "done 0\n" } else { "" }
    wait(602s)
    expect_unknown("rejoin {mark}")
  })
}

test "--keep has to be more than 0" with scenarios {
  with_relay(() => {
    send_sigterm()
    addresses = "--callers=127.0.0.1:8090 --workers=127.0.0.1:{worker_port}"
    expect run_command("{addresses} --keep={each("0s", "-1s")}").exit_code == 2
  })
}

// Forgetting never ends a simulated shortage, so the relay forgets all that it may.
test "a shortage costs only the answers that have no connection and whose ending was sent"
    with scenarios {
  with_patient_relay(() => {
    _ = add_worker("a")
    sent = finish_kept("reader", 1)
    broken_off = finish_kept("leaver", 2, large_body)
    close("leaver")
    attended = finish_kept("rereader", 3, large_body)
    _ = send_last("rereader", "")
    expect send("slow", "hello {caller_token}\n") == "welcome\n"
    _ = write_bytes_until("slow", "rejoin {attended}\n", 0s, _ => true)
    running = keep("runner")
    close("runner")
    _ = receive("a")

    runtime.simulate_memory_shortage(true)
    if each(true, false) {
      expect send_last("late", "hello {other_token}\n{each("ask", "keep")} book 0\n")
        == "welcome\nfailed relay-full\n"
    } else {
      expect send("a", "point 4 0 1\nP") == "stop 4\n"
      expect fetch(running).text == "failed relay-full\n"
    }

    expect_unknown("rejoin {sent}")
    for mark in [broken_off, attended] { expect fetch(mark).text.ends_with("done 1\n") }
  })
}

test "a shortage costs nothing while no question or answer would fail" with scenarios {
  with_relay(() => {
    _ = add_worker("a")
    sent = finish_kept("reader", 1)
    _ = keep("runner")
    _ = receive("a")
    runtime.simulate_memory_shortage(true)
    tell("a", "alive\npage 1 2 4\nlateend 2 0\n")
    tell("a", "page 2 1 {large_body.size}\n{large_body}ready book v1\n")
    expect fetch(sent).text == "page 1 3\nonedone 1\n"
  })
}

test "a body that there's no memory to read fails just its own run's answer, and keeps its worker"
    with scenarios {
  with_relay(() => {
    begin_answer("end 1 0\n")
    ask("second")
    expect send("a", "ready book v1\n") == "start 2 2\nin"
    runtime.simulate_memory_shortage(true)
    (word, after) = each(("page", 1), ("point", 0))
    tell("a", "{word} 1 {after} {large_body.size}\n{large_body}")
    expect receive("second") == ""
    expect send("a", "{word} 2 {after} {large_body.size}\n{large_body}") == "stop 2\n"
    expect send_last("second", "") == "failed relay-full\n"
    tell("a", "ready book v1\n")
  })
}

test "a kept answer goes on when its caller is dropped for not reading" with scenarios {
  with_patient_relay(() => {
    marks = begin_kept()
    tell("a", "page 1 4 {large_body.size}\n{large_body}")
    wait(62s)
    expect send_last("caller", "") == ""
    tell("a", "end 1 4\n")
    expect fetch(marks[3]).text == "page 4 {large_body.size}\n{large_body}done 4\n"
  })
}

test "a shutdown waits for a kept answer's caller to finish its page too" with scenarios {
  with_relay(() => {
    _ = begin_kept()
    tell("a", "page 1 4 {large_body.size}\n{large_body}")
    (_, received) = tasks.all(send_sigterm, () => {
      wait(2s)
      send_last("caller", "")
    })

    page = received.strip_suffix("failed shutting-down\n") else panic("no goodbye")
    expect unmark(page).text == "page 4 {large_body.size}\n{large_body}"
  })
}

// Making a place

// Reads a kept book for each of these runs. Returns their bookmarks.
fn read_books(first_run: Int, last_run: Int) -> List<Text> {
  List.filled_by(last_run - first_run + 1, n => read_kept(first_run + n))
}

// Connects "a", and gives the caller a thousand finished books. Returns their bookmarks.
fn fill_up() -> List<Text> {
  expect add_worker("a") == ""
  read_books(1, 1000)
}

fn expect_gone(marks: [Text]) {
  for mark in marks { expect_unknown("rejoin {mark}") }
}

fn expect_there(marks: [Text]) {
  for mark in marks { expect fetch(mark).text == whole_book }
}

fn expect_too_many() {
  for verb in ["keep", "ask"] {
    expect send_last("extra", "hello {caller_token}\n{verb} book 0\n")
      == "welcome\nfailed too-many-questions\n"
    close("extra")
  }
}

test "a full owner's question takes the place of its oldest finished book" with scenarios {
  with_relay(() => {
    books = fill_up()
    _ = keep("caller")
    expect receive("a") == "start 1001 2\nin"
    expect_gone([books[0]])
    expect_there([books[1], books[999]])
  })
}

test "a book that's fetched goes to the back, and none goes while there's a place" with scenarios {
  with_relay(() => {
    books = fill_up()
    expect_there([books[0]])
    ask("asker", "")
    expect receive("a") == "start 1001 0\n"
    tell("a", "end 1001 0\n")
    expect send_last("asker", "") == "done 0\n"
    close("asker")
    _ = keep("caller")
    expect_gone([books[1]])
    expect_there([books[0], books[2]])
  })
}

test "a book that failed gives up its place too" with scenarios {
  with_relay(() => {
    expect add_worker("a") == ""
    books = [read_kept(1, is_rejected: true)] + read_books(2, 1000)
    _ = keep("caller")
    expect_gone([books[0]])
    expect_there([books[1]])
  })
}

test "making a place costs another owner nothing" with scenarios {
  with_relay(() => {
    expect add_worker("a") == ""
    others = read_kept(1, other_token)
    books = read_books(2, 1001)
    _ = keep("other", other_token)
    _ = keep("caller")
    expect_gone([books[0]])
    expect_there([books[1]])
    expect unmark(send_last("owner", "hello {other_token}\nrejoin {others}\n")).text
      == "kept\n{whole_book}"
  })
}

test "ten questions at the same time take ten places" with scenarios {
  with_relay(() => {
    books = fill_up()
    replies = tasks.map_index(10, n => send("caller{n}", "hello {caller_token}\nkeep book 0\n"))
    for reply in replies { expect unmark(reply).text == "kept\n" }
    expect_gone(books[..10])
    expect_there([books[10]])
  })
}

test "questions that are waiting never give up their places" with scenarios {
  with_relay(() => {
    replies = tasks.map_index(1000, n => send("caller{n}", "hello {caller_token}\nkeep book 0\n"))
    for reply in replies { expect unmark(reply).text == "kept\n" }
    expect_too_many()
    _ = tasks.map_index(1000, n => { expect receive_within("caller{n}", 1s) == "" })
  })
}

// This is rule 12.
test "a finished book keeps its place until its ending has been sent" with scenarios {
  with_patient_relay(() => {
    unread = keep("caller")
    close("caller")
    expect add_worker("a") == "start 1 2\nin"
    tell("a", "page 1 1 3\noneend 1 1\nready book v1\n")
    newer = read_kept(2)
    _ = tasks.map_index(999, n => keep("caller{n}"))
    expect_gone([newer])
    expect_too_many()

    expect_there([unread])
    _ = keep("caller")
    expect_gone([unread])
  })
}
