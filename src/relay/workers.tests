import tasks
import ../helpers { blob }

test "an answer that keeps getting further outlasts any number of workers, and keeps its points" {
  var state = after_first_loss(), tx = Tx.for_test()
  for last in 3..30 {
    _ = tasks.sleep(2s)
    worker = state.add_ready_worker()
    expect state.take_orders(worker) is [:resume(1, _, point)] and point.after == last - 1
    state.say_page(worker, 1, last, "c")
    state.say(worker, :report(1, :output(:point(last, blob("")))))
    state.say_page(worker, 1, last + 1, "c")
    state.remove_worker(edit tx, worker)
  }
}
