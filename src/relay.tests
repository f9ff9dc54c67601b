import random
import tasks
import ./helpers { blob, obey }

fn question(input: Str) -> Question { Question { kind: "book", input: blob(input) } }

fn Relay.notices(edit self, id: JobId) -> List<Notice> {
  var notices = List<Notice>()
  while @take_notice(id) is some(notice) {
    notices.push(notice)
    if notice is :done(_) | :failed(_) { break }
  }

  notices
}

test "an answer fails once it's over a quota or memory is short, and its worker is stopped" {
  (quotas, has_room, failure) = each(
    (Quotas { answer_bytes: 3 }, true, Failure.too_large),
    (Quotas { answer_pages: 1 }, true, Failure.too_large),
    (Quotas {}, false, Failure.relay_full),
  )
  var state = Relay { quotas }, tx = Tx.for_test()
  job = state.ask(edit tx, "press", question("tex"))
  worker = state.add_worker()
  state.hear(edit tx, worker, :ready(Skill { kind: "book", format: "v1" }), true)
  state.hear(edit tx, worker, :report(1, :output(:page(1, blob("one")))), true)
  expect state.notices(job) == [:page(1, blob("one"))]
  state.hear(edit tx, worker, :report(1, :output(:page(2, blob("2")))), has_room)
  expect state.notices(job) == [:page(2, blob("2")), :failed(failure)]
  expect state.take_orders(worker).last() is some(:stop(1))
}

test "one caller's questions don't use up another's quota" {
  var state = Relay { quotas: Quotas { jobs_per_caller: 1 } }, tx = Tx.for_test()
  first = state.ask(edit tx, "press", question("a"))
  expect state.ask(edit tx, "press", question("b")) fails :too_many_questions
  _ = state.ask(edit tx, "school", question("c"))
  state.remove_job(edit tx, first)
  _ = state.ask(edit tx, "press", question("b"))
}

// A fleet of unreliable workers, written from PROTOCOL.md. A worker's state is all the pages that
// it believes to have come so far, so whoever finishes an answer knows what the copy has to be.

const book_size = 12

data ModelRun { number: Int, input: Text, pages: List<Text> }

data ModelWorker {
  id: WorkerId,
  format: Text,
  odd_page: Int,  // the page that it lays out in its own way
  page_count: Int,
  run: ModelRun? = none,
}

data ModelCaller {
  job: JobId,
  input: Text,
  pages: List<Text> = [],
  is_done: Bool = false,
  finishers_pages: List<Text>? = none,
}

type Fleet {
  rng: random.Rng,
  state: Relay = Relay {},
  tx: Tx = Tx.for_test(),
  workers: List<ModelWorker> = [],
  callers: List<ModelCaller> = [],
}

fn Fleet.say(edit self, id: WorkerId, message: WorkerMessage) {
  @state.hear(edit @tx, id, message, true)
}

fn Fleet.say_ready(edit self, index: Int) {
  @workers[index].run = none
  @say(@workers[index].id, :ready(Skill { kind: "book", format: @workers[index].format }))
}

fn Fleet.add_worker(edit self) {
  @workers.push(ModelWorker {
    id: @state.add_worker(),
    format: if @rng.below(4) == 0 { "v2" } else { "v1" },
    odd_page: @rng.below(2 * book_size),
    page_count: if @rng.below(4) == 0 { @rng.below(book_size) } else { book_size },
  })

  @say_ready(@workers.size - 1)
}

fn Fleet.read_orders(edit self, index: Int) {
  for order in @state.take_orders(@workers[index].id) {
    edit worker = @workers[index]
    match order {
      :start(number, input) => worker.run = ModelRun {
        number,
        input: input.value.utf8_lossy(),
        pages: [],
      }
      :resume(number, input, point) => {
        state = point.state.value.utf8_lossy()
        words = state.words().map(word => copy word)
        expect words[0] == worker.format and words.size - 1 == point.after
        worker.run = ModelRun { number, input: input.value.utf8_lossy(), pages: copy words[1..] }
      }
      :stop(number) => if worker.run?.number == number { @say_ready(index) }
    }
  }
}

// Has a worker send its next page or its end, whether or not it has been stopped in the meantime.
fn Fleet.work(edit self, index: Int) {
  worker = copy @workers[index]
  var run = copy worker.run else return
  number = run.pages.size + 1
  if number > worker.page_count {
    edit caller = @callers.first_where(caller => caller.input == run.input) else panic("no caller")
    was_open = @state.jobs.at(caller.job).answer.transcript.ending is none
    @state.hear(edit @tx, worker.id, :report(run.number, :output(:end(run.pages.size))), true)
    if was_open and @state.jobs.at(caller.job).answer.transcript.ending is not none {
      caller.finishers_pages = run.pages
    }

    return @say_ready(index)
  }

  page = if number == worker.odd_page {
    "{run.input}{number}/{Int(worker.id)}"
  } else {
    "{run.input}{number}"
  }

  run.pages.push(page)
  @say(worker.id, :report(run.number, :output(:page(number, blob(page)))))
  if @rng.below(3) == 0 {
    state = "{worker.format} {run.pages.join(" ")}"
    @say(worker.id, :report(run.number, :output(:point(number, blob(state)))))
  }

  @workers[index].run = run
}

fn Fleet.read_notice(edit self, index: Int) {
  edit caller = @callers[index]
  if caller.is_done { return }
  notice = @state.take_notice(caller.job) else return
  expect notice is not :failed(_)
  obey(edit caller.pages, notice)
  expect caller.pages.all(page => page.starts_with(caller.input))
  caller.is_done = notice is :done(_)
  if caller.is_done { expect caller.finishers_pages == caller.pages }
}

test "each copy is the one that its last worker would have made alone" (seed: u64) {
  var fleet = Fleet { rng: random.new(seed) }
  for input in ["x", "y"] {
    job = fleet.state.ask(edit fleet.tx, "press", question(input))
    fleet.callers.push(ModelCaller { job, input })
  }

  for _ in 0..4 { fleet.add_worker() }
  var deaths = 0, steps = 0
  while not fleet.callers.all(caller => caller.is_done) {
    steps += 1
    expect steps < 20_000
    index = fleet.rng.below(fleet.workers.size)
    match fleet.rng.below(20) {
      0 if deaths < 9 => {  // An answer may fail at its tenth.
        deaths += 1
        fleet.state.remove_worker(edit fleet.tx, fleet.workers.remove(index).id)
        fleet.add_worker()
      }
      1 => {
        _ = tasks.sleep(10s)
        fleet.state.dispatch(edit fleet.tx)
      }
      2..=5 => fleet.read_orders(index)
      6..=9 => fleet.read_notice(fleet.rng.below(fleet.callers.size))
      else => fleet.work(index)
    }
  }
}
