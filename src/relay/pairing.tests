import tasks
import ../helpers { blob }

// How a worker's go at the pages a to c can end without a page being added.
type Setback = dies | repeats_and_dies | differs_and_dies | rejects_point

test "questions are served oldest first, and one that has lost its worker keeps its place" {
  var state = Relay {}, tx = Tx.for_test()
  jobs = ["gone", "a", "b", "c"].map(input => state.ask(edit tx, "press", question(input)))
  state.remove_job(edit tx, jobs[0])
  state.remove_worker(edit tx, state.add_ready_worker())
  for input in ["a", "b", "c"] {
    worker = state.add_ready_worker()
    expect state.take_orders(worker) is [:start(1, given)] and given == blob(input)
  }
}

test "a question that has lost no worker goes to the oldest one" {
  var state = Relay {}, tx = Tx.for_test()
  workers = List.filled_by(3, _ => state.add_ready_worker())
  _ = state.ask(edit tx, "press", question("tex"))
  expect state.has_orders(workers[0])
}

test "an answer goes to the oldest and the newest worker by turns, whether or not a loss counts" {
  var state = after_first_loss(), tx = Tx.for_test()
  silent_since = each(none, some(Clock.monotonic()))
  _ = tasks.sleep(30s)
  workers = List.filled_by(6, _ => state.add_ready_worker())
  for index in [0, 5, 1, 4, 2, 3] {
    expect state.has_orders(workers[index])
    state.remove_worker(edit tx, workers[index], silent_since)
    expect not workers.any(id => state.workers.has(id) and state.has_orders(id))
    state.wait(1.5s)
  }
}

test "answers whose pauses end at the same tick are served oldest first" {
  var state = Relay {}, tx = Tx.for_test()
  for input in ["older", "newer"] { _ = state.ask(edit tx, "press", question(input)) }
  for _ in 0..2 {
    workers = List.filled_by(2, _ => state.add_ready_worker())
    for worker in workers.reversed() { state.remove_worker(edit tx, worker) }
  }

  worker = state.add_ready_worker()
  expect not state.has_orders(worker)
  state.wait(1.5s)
  expect state.take_orders(worker) is [:start(1, input)] and input == blob("older")
}

test "the newest worker is only chosen among those that suit the answer equally well" {
  var state = after_first_loss()
  second = state.add_ready_worker()
  (third, best, dissenter) = (state.add_worker(), state.add_worker(), state.add_worker())
  _ = state.add_ready_worker("v2")
  state.say(dissenter, :ready(book_skill))
  state.lose(second)
  state.say(third, :ready(book_skill))
  state.say_page(dissenter, 1, 3, "C")
  expect state.has_orders(third)

  for worker in [best, dissenter] { state.say(worker, :ready(book_skill)) }
  state.say(third, :report(1, :bad_point))
  expect state.has_orders(best)
}

test "a worker that differed is passed over for a newer one, and chosen before another format" {
  var state = after_first_loss()
  foreign = state.add_ready_worker("v2")
  dissenter = state.add_ready_worker()
  second = state.add_ready_worker()
  third = state.add_ready_worker()
  state.say_page(dissenter, 1, 3, "C")
  state.say(dissenter, :ready(book_skill))
  state.lose(second)
  expect state.take_orders(third) is [:resume(1, _, _)]
  state.say(dissenter, :ready(Skill { kind: "map", format: "v1" }))
  state.lose(third)
  _ = tasks.sleep(1m)
  state.say(dissenter, :ready(book_skill))
  expect state.take_orders(dissenter) is [:resume(1, _, _), :stop(1), :resume(2, _, _)]
  expect state.take_orders(foreign).is_empty()
}

test "an answer keeps its format until a worker with another has added a page" {
  var state = after_first_loss()
  _ = tasks.sleep(1m)
  foreign = state.add_ready_worker("v2")
  spares = each(["v1", "v2"], ["v2", "v1"]).map(format => (format, state.add_ready_worker(format)))
  pages = each(3, 4)
  for index, page in ["a", "b", "c", "d"][..pages] { state.say_page(foreign, 1, index + 1, page) }
  state.lose(foreign)
  for (format, spare) in spares {
    expect state.has_orders(spare) == (format == if pages == 4 { "v2" } else { "v1" })
  }
}

test "another format is only taken half a minute after the loss, however old the question is" {
  var state = after_first_loss(), tx = Tx.for_test()
  second = state.add_ready_worker()
  foreign = state.add_ready_worker("v2")
  _ = tasks.sleep(10m)
  state.remove_worker(edit tx, second)
  state.wait(29.9s)
  expect state.take_orders(foreign).is_empty()
  state.wait(100ms)
  expect state.take_orders(foreign) is [:start(1, _)]
}

test "however its workers fail, an answer waits its half minute once until one adds a page" (
  tries: List<(Bool, Setback)>,
) {
  var state = after_first_loss()
  state.wait(30s)

  // The tenth loss would fail the answer.
  for (is_compatible, setback) in tries.first_items(7) {
    worker = state.add_ready_worker(if is_compatible { "v1" } else { "v2" })
    expect state.has_orders(worker)
    after = if state.take_orders(worker) is [:resume(_, _, point)] { point.after } else { 0 }
    match setback {
      :dies => {}
      :repeats_and_dies => state.say_page(worker, 1, after + 1, ["a", "b", "c"][after])
      :differs_and_dies => if after > 0 { state.say_page(worker, 1, after + 1, "?") }
      :rejects_point => if after > 0 { state.say(worker, :report(1, :bad_point)) }
    }

    state.lose(worker)
  }

  // The page that's added is either a fourth, or one in place of the third.
  adder = state.add_ready_worker("v2")
  expect state.has_orders(adder)
  pages: List<Str> = each(["a", "b", "c", "d"], ["a", "b", "C"])
  for index, page in pages { state.say_page(adder, 1, index + 1, page) }
  foreign = state.add_ready_worker("v3")
  state.lose(adder)
  state.wait(28s)
  expect not state.has_orders(foreign)
  state.wait(500ms)
  expect state.has_orders(foreign)
}
