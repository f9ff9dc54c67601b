test "a kept question counts toward both quotas until it's forgotten, and a rejoin doesn't" {
  (quotas, refusal) = each(
    (Quotas { jobs_per_caller: 1 }, Refusal.too_many_questions),
    (Quotas { backlog_bytes: 1 }, Refusal.relay_full),
  )
  var state = Relay { quotas }, tx = Tx.for_test()
  state.leave(edit tx, Seat { job: state.ask(edit tx, "press", question("a"), first_key) })
  key = each(none, some(AnswerKey { high: 2, low: 2 }))
  var draft = copy state
  expect draft.ask(edit tx, "press", question("b"), key) fails given and given == refusal
  _ = state.rejoin(edit tx, "press", Bookmark { key: first_key })
  state.forget(edit tx, "press", Bookmark { key: first_key })
  _ = state.ask(edit tx, "press", question("b"), key)
}
