import tasks
import ../helpers { blob }

test "spare answers go longest unattended first, and a rejoin sends one to the back" {
  var state = Relay {}, tx = Tx.for_test()
  seats = List.filled_by(3, n => state.finish_kept("press", n))
  for seat in seats { state.note_ending_sent(seat) }
  for n in [1, 2, 0] {
    _ = tasks.sleep(1s)
    state.leave(edit tx, seats[n])
  }

  expect state.spare_jobs() == [seats[1].job, seats[2].job, seats[0].job]
  seat = state.rejoin(edit tx, "press", Bookmark { key: first_key })
  state.forget_spare(edit tx, seat.job)
  expect state.spare_jobs() == [seats[2].job, seats[0].job]
  _ = tasks.sleep(1s)
  state.leave(edit tx, seat)
  expect state.spare_jobs() == [seats[2].job, seats[0].job, seats[1].job]
}

test "spare answers only go early while those that stay hold more than their quota" {
  (spare_bytes, count) = each((30, 0), (20, 0), (19, 1), (10, 1), (9, 2), (0, 2))
  var state = Relay { quotas: Quotas { spare_bytes } }, tx = Tx.for_test()

  // Each holds ten bytes. The first was never sent its ending, and the second has a connection.
  jobs = List.filled_by(5, n => {
    job = state.ask(edit tx, "press", question("tex"), AnswerKey { high: 1, low: n })
    worker = state.add_ready_worker()
    state.say_page(worker, 1, 1, "page")
    state.say(worker, :report(1, :output(:point(1, blob("pin")))))
    state.say(worker, :report(1, :output(:end(1))))
    if n != 0 { state.note_ending_sent(Seat { job }) }
    job
  })

  for n in [0, 4, 2, 3] {
    _ = tasks.sleep(1s)
    state.leave(edit tx, Seat { job: jobs[n] })
  }

  expect state.surplus_jobs() == [jobs[4], jobs[2]][..count]
}
