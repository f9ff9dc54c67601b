import tasks
import ../helpers { blob }

test "a question that doesn't fit in the backlog is refused, unless it's begun at once" {
  var state = Relay { quotas: Quotas { backlog_bytes: 3 } }, tx = Tx.for_test()
  _ = state.ask(edit tx, "press", Question { kind: "typo", input: blob("abc") })
  _ = state.ask(edit tx, "press", Question { kind: "typo", input: blob("") })
  var draft = copy state
  expect draft.ask(edit tx, "school", question("x")) fails :relay_full

  // Once it has been begun, it takes no share even if it has to wait again.
  worker = state.add_ready_worker()
  begun = state.ask(edit tx, "school", question("larger than the quota"))
  state.remove_worker(edit tx, worker)
  expect state.backlog.byte_count == 3
  state.remove_job(edit tx, begun)
  expect state.backlog.byte_count == 3
}

test "a free worker doesn't excuse a question from the quota if an older one gets that worker" {
  var state = after_first_loss(), tx = Tx.for_test()
  state.quotas.backlog_bytes = 0
  _ = state.add_ready_worker("v2")
  _ = tasks.sleep(30s)
  expect state.ask(edit tx, "school", question("x")) fails :relay_full
}
