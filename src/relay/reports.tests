import tasks
import ../helpers { blob }

test "an answer fails once it's over a quota or memory is short, and its worker is stopped" {
  (quotas, has_room, failure) = each(
    (Quotas { answer_bytes: 3 }, true, Failure.too_large),
    (Quotas { answer_pages: 1 }, true, Failure.too_large),
    (Quotas {}, false, Failure.relay_full),
  )
  var state = Relay { quotas }, tx = Tx.for_test()
  job = state.ask(edit tx, "press", question("tex"))
  worker = state.add_worker()
  state.hear(edit tx, worker, :ready(Skill { kind: "book", format: "v1" }), true)
  state.hear(edit tx, worker, :report(1, :output(:page(1, blob("one")))), true)
  expect state.notices(job) == [:page(1, blob("one"))]
  state.hear(edit tx, worker, :report(1, :output(:page(2, blob("2")))), has_room)
  expect state.notices(job) == [:page(2, blob("2")), :failed(failure)]
  expect state.take_orders(worker).last() is some(:stop(1))
}

test "a message needs room just if a shortage would fail its answer" {
  var state = after_first_loss(), tx = Tx.for_test()
  worker = state.add_ready_worker()
  state.say(worker, :report(1, :bad_point))
  if each(true, false) { state.say(worker, :ready(book_skill)) }
  run = state.workers.at(worker).run
  reached = each(2, 3)
  for number in 2..=reached {
    state.say_page(worker, run, number, ["a", "b", "c"][number - 1])
  }

  report: Report = each(
    :output(:page(reached + 1, blob("new"))),
    :output(:point(reached, blob(""))),
    :output(:end(reached)),
    :bad_point,
    :bad_input,
  )
  message: WorkerMessage = each(:alive, :report(1, report), :report(run, report))

  // With this one free, an early end leaves the answer unfinished.
  _ = state.add_ready_worker()
  needs_room = state.needs_room(worker, message)
  state.hear(edit tx, worker, message, false)
  expect needs_room == (state.notices(first_job).last() == :failed(:relay_full))
}

test "a point that one worker can't load sends the answer to a free one at once" {
  var state = after_first_loss()
  unable = state.add_ready_worker()
  spare = state.add_ready_worker()
  state.say(unable, :report(1, :bad_point))
  expect state.take_orders(spare) is [:resume(1, _, point)] and point.after == 1
}

test "a worker that differed is asked for a second opinion once the answer has got further" {
  var state = after_first_loss(), tx = Tx.for_test()
  dissenter = state.add_ready_worker()
  finisher = state.add_ready_worker()
  state.say_page(dissenter, 1, 3, "C")
  expect state.take_orders(dissenter) is [:resume(1, _, _), :stop(1)]
  state.say_page(finisher, 1, 3, "c")
  state.say_page(finisher, 1, 4, "d")
  state.remove_worker(edit tx, finisher)

  next = state.add_ready_worker()
  state.say(dissenter, :ready(book_skill))
  state.say_page(next, 1, 3, "c")
  state.say_page(next, 1, 4, "D")
  expect state.take_orders(next) is [:resume(1, _, _), :stop(1)]
  expect state.take_orders(dissenter) is [:resume(2, _, _)]
}

test "a discard settles a difference, so the next one gets its three tries again" {
  var state = after_first_loss()

  // Without the latest point, there's a page to match before the one that differs.
  state.say(state.add_ready_worker(), :report(1, :bad_point))
  workers = List.filled_by(4, _ => state.add_ready_worker())
  for worker in workers[..3] {
    state.say_page(worker, 1, 2, "b")
    state.say_page(worker, 1, 3, "C")
  }

  expect state.notices(first_job).last() == :page(3, blob("C"))
  state.lose(workers[2])
  state.say(workers[0], :ready(book_skill))
  state.say_page(workers[3], 1, 2, "b")
  state.say_page(workers[3], 1, 3, "c")
  expect state.notices(first_job).is_empty()
  expect state.take_orders(workers[0]).last() is some(:resume(2, _, _))
}

test "a worker with another format isn't asked for a second opinion" {
  var state = after_first_loss()
  second = state.add_ready_worker()
  foreign = state.add_ready_worker("v2")
  _ = tasks.sleep(1m)
  state.say_page(second, 1, 3, "C")
  expect state.take_orders(second) is [:resume(1, _, _), :stop(1)]
  expect state.take_orders(foreign).is_empty()
}
