import ./helpers { blob }

fn question(input: Str) -> Question { Question { kind: "book", input: blob(input) } }

fn Relay.notices(edit self, id: JobId) -> List<Notice> {
  var notices = List<Notice>()
  while @take_notice(id) is some(notice) {
    notices.push(notice)
    if notice is :done(_) | :failed(_) { break }
  }

  notices
}

test "an answer fails once it's over a quota or memory is short, and its worker is stopped" {
  (quotas, has_room, failure) = each(
    (Quotas { answer_bytes: 3 }, true, Failure.too_large),
    (Quotas { answer_pages: 1 }, true, Failure.too_large),
    (Quotas {}, false, Failure.relay_full),
  )
  var state = Relay { quotas }, tx = Tx.for_test()
  job = state.ask(edit tx, "press", question("tex"))
  worker = state.add_worker()
  state.hear(edit tx, worker, :ready(Skill { kind: "book", format: "v1" }), true)
  state.hear(edit tx, worker, :report(1, :output(:page(1, blob("one")))), true)
  expect state.notices(job) == [:page(1, blob("one"))]
  state.hear(edit tx, worker, :report(1, :output(:page(2, blob("2")))), has_room)
  expect state.notices(job) == [:page(2, blob("2")), :failed(failure)]
  expect state.take_orders(worker).last() == :stop(1)
}

test "one caller's questions don't use up another's quota" {
  var state = Relay { quotas: Quotas { jobs_per_caller: 1 } }, tx = Tx.for_test()
  first = state.ask(edit tx, "press", question("a"))
  expect state.ask(edit tx, "press", question("b")) fails :too_many_questions
  _ = state.ask(edit tx, "school", question("c"))
  state.remove_job(edit tx, first)
  _ = state.ask(edit tx, "press", question("b"))
}
