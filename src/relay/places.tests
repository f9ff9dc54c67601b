import ../helpers { blob }

test "one caller's questions don't use up another's quota" {
  var state = Relay { quotas: Quotas { jobs_per_caller: 1 } }, tx = Tx.for_test()
  first = state.ask(edit tx, "press", question("a"))
  expect state.ask(edit tx, "press", question("b")) fails :too_many_questions
  _ = state.ask(edit tx, "school", question("c"))
  state.remove_job(edit tx, first)
  _ = state.ask(edit tx, "press", question("b"))
}

test "an answer only gives up its place if it's the asker's, has been sent and has no connection" {
  var state = Relay { quotas: Quotas { jobs_per_caller: 2 } }, tx = Tx.for_test()
  (caller, is_sent, has_left) = (each("press", "school"), each(true, false), each(true, false))
  seat = state.finish_kept(caller, 1)
  if is_sent { state.note_ending_sent(seat) }
  if has_left { state.leave(edit tx, seat) }
  while state.job_count("press") < 2 { _ = state.ask(edit tx, "press", question("b")) }
  expect state.jobs.has(seat.job)

  if caller == "press" and is_sent and has_left {
    _ = state.ask(edit tx, "press", question("c"))
    expect not state.jobs.has(seat.job) and state.job_count("press") == 2
  } else {
    expect state.ask(edit tx, "press", question("c")) fails :too_many_questions
    expect state.jobs.has(seat.job)
  }
}

test "of answers that were left at the same moment, one goes for each question, which waits its turn" {
  var state = Relay { quotas: Quotas { jobs_per_caller: 2 } }, tx = Tx.for_test()
  seats = List.filled_by(2, n => state.finish_kept("press", n))
  for seat in seats {
    state.note_ending_sent(seat)
    state.leave(edit tx, seat)
  }

  _ = state.ask(edit tx, "school", question("older"))
  for left in [1, 0] {
    _ = state.ask(edit tx, "press", question("newer"))
    expect seats.count(seat => state.jobs.has(seat.job)) == left
  }

  expect state.take_orders(state.add_ready_worker()) is [:start(1, input)]
    and input == blob("older")
}
