// The helpers that the tests in relay/ share, and a model of a whole fleet. These tests have no
// timer, so nothing is dispatched by a tick unless they call `wait`.
import random
import tasks
import ./helpers { blob, obey }

const book_skill = Skill { kind: "book", format: "v1" }
const first_key = AnswerKey { high: 1, low: 1 }
const first_job = JobId(1)

fn question(input: Str) -> Question { Question { kind: "book", input: blob(input) } }

fn Relay.notices(edit self, id: JobId) -> List<Notice> {
  var notices = List<Notice>()
  while @take_notice(Seat { job: id }) is some((notice, _)) {
    notices.push(notice)
    if notice is :done(_) | :failed(_) { break }
  }

  notices
}

fn Relay.say(edit self, id: WorkerId, message: WorkerMessage) {
  var tx = Tx.for_test()
  @hear(edit tx, id, message, true)
}

fn Relay.add_ready_worker(edit self, format: Str = "v1") -> WorkerId {
  id = @add_worker()
  @say(id, :ready(Skill { ..book_skill, format }))
  id
}

fn Relay.say_page(edit self, id: WorkerId, run: Int, number: Int, text: Str) {
  @say(id, :report(run, :output(:page(number, blob(text)))))
}

// Lets this much time pass, and then ticks.
fn Relay.wait(edit self, time: Duration) {
  var tx = Tx.for_test()
  _ = tasks.sleep(time)
  @tick(edit tx, Clock.monotonic())
}

// Loses a worker, and waits out any pause.
fn Relay.lose(edit self, id: WorkerId) {
  var tx = Tx.for_test()
  @remove_worker(edit tx, id)
  @wait(1.5s)
}

// Keeps a question, which a worker ends at once. Its connection is left open.
fn Relay.finish_kept(edit self, caller: Str, n: Size) -> Seat {
  var tx = Tx.for_test()
  job = @ask(edit tx, caller, question("a"), AnswerKey { high: 1, low: n })
  @say(@add_ready_worker(), :report(1, :output(:end(0))))
  Seat { job }
}

// Returns a relay whose one answer has the pages a to c, and points after the first two. Its first
// worker has died.
fn after_first_loss() -> Relay {
  var state = Relay {}, tx = Tx.for_test()
  expect state.ask(edit tx, "press", question("tex")) == first_job
  first = state.add_ready_worker()
  for index, page in ["a", "b", "c"] {
    state.say_page(first, 1, index + 1, page)
    if index < 2 {
      state.say(first, :report(1, :output(:point(index + 1, blob("")))))
    }
  }

  state.remove_worker(edit tx, first)
  state
}

// A fleet of unreliable workers, written from PROTOCOL.md. A worker's state is all the pages that
// it believes to have come so far, so whoever finishes an answer knows what the copy has to be.

const book_size = 12

data ModelRun { number: Int, input: Text, pages: List<Text> }

data ModelWorker {
  id: WorkerId,
  format: Text,
  odd_page: Int,  // the page that it lays out in its own way
  page_count: Int,
  run: ModelRun? = none,
}

data ModelCaller {
  seat: Seat,
  input: Text,
  pages: List<Text> = [],
  saved: List<(Bookmark, List<Text>)> = [],  // each bookmark that it has had, with its copy then
  is_done: Bool = false,
  finishers_pages: List<Text>? = none,
}

type Fleet {
  rng: random.Rng,
  state: Relay = Relay {},
  tx: Tx = Tx.for_test(),
  workers: List<ModelWorker> = [],
  callers: List<ModelCaller> = [],
}

fn Fleet.say(edit self, id: WorkerId, message: WorkerMessage) {
  @state.hear(edit @tx, id, message, true)
}

fn Fleet.say_ready(edit self, index: Int) {
  @workers[index].run = none
  @say(@workers[index].id, :ready(Skill { kind: "book", format: @workers[index].format }))
}

fn Fleet.add_worker(edit self) {
  @workers.push(ModelWorker {
    id: @state.add_worker(),
    format: if @rng.below(4) == 0 { "v2" } else { "v1" },
    odd_page: @rng.below(2 * book_size),
    page_count: if @rng.below(4) == 0 { @rng.below(book_size) } else { book_size },
  })

  @say_ready(@workers.size - 1)
}

fn Fleet.read_orders(edit self, index: Int) {
  for order in @state.take_orders(@workers[index].id) {
    edit worker = @workers[index]
    match order {
      :start(number, input) => worker.run = ModelRun {
        number,
        input: input.value.utf8_lossy(),
        pages: [],
      }
      :resume(number, input, point) => {
        state = point.state.value.utf8_lossy()
        words = state.words().map(word => copy word)
        expect words[0] == worker.format and words.size - 1 == point.after
        worker.run = ModelRun { number, input: input.value.utf8_lossy(), pages: copy words[1..] }
      }
      :stop(number) => if worker.run?.number == number { @say_ready(index) }
    }
  }
}

// Has a worker send its next page or its end, whether or not it has been stopped in the meantime.
fn Fleet.work(edit self, index: Int) {
  worker = copy @workers[index]
  var run = copy worker.run else return
  number = run.pages.size + 1
  if number > worker.page_count {
    edit caller = @callers.first_where(caller => caller.input == run.input) else panic("no caller")
    was_open = @state.jobs.at(caller.seat.job).answer.transcript.ending is none
    @state.hear(edit @tx, worker.id, :report(run.number, :output(:end(run.pages.size))), true)
    if was_open and @state.jobs.at(caller.seat.job).answer.transcript.ending is not none {
      caller.finishers_pages = run.pages
    }

    return @say_ready(index)
  }

  page = if number == worker.odd_page {
    "{run.input}{number}/{Int(worker.id)}"
  } else {
    "{run.input}{number}"
  }

  run.pages.push(page)
  @say(worker.id, :report(run.number, :output(:page(number, blob(page)))))
  if @rng.below(3) == 0 {
    state = "{worker.format} {run.pages.join(" ")}"
    @say(worker.id, :report(run.number, :output(:point(number, blob(state)))))
  }

  @workers[index].run = run
}

fn Fleet.read_notice(edit self, index: Int) {
  edit caller = @callers[index]
  if caller.is_done { return }
  (notice, mark) = @state.take_notice(caller.seat) else return
  expect notice is not :failed(_)
  obey(edit caller.pages, notice)
  expect caller.pages.all(page => page.starts_with(caller.input))
  if mark is some(given) { caller.saved.push((given, caller.pages)) }
  caller.is_done = notice is :done(_)
  if caller.is_done { expect caller.finishers_pages == caller.pages }
}

// Has a caller go back to any copy that it has saved, whether or not it has left its last seat.
fn Fleet.rejoin(edit self, index: Int) {
  edit caller = @callers[index]
  (mark, pages) = copy @rng.choice(caller.saved) else return
  old_seat = caller.seat
  if @rng.below(2) == 0 { @state.leave(edit @tx, old_seat) }
  caller.seat = @state.rejoin(edit @tx, "press", mark)
  caller.pages = pages
  caller.is_done = false
  expect @state.take_notice(old_seat) fails :replaced
  @state.leave(edit @tx, old_seat)
}

test "each copy is the one that its last worker would have made alone" (seed: u64, is_kept: Bool) {
  var fleet = Fleet { rng: random.new(seed) }
  for input in ["x", "y"] {
    key = if is_kept { some(bookmark.new_key()) } else { none }
    job = fleet.state.ask(edit fleet.tx, "press", question(input), key)
    fleet.callers.push(ModelCaller { seat: Seat { job }, input })
  }

  for _ in 0..4 { fleet.add_worker() }
  var deaths = 0, steps = 0
  while not fleet.callers.all(caller => caller.is_done) {
    steps += 1
    expect steps < 20_000
    index = fleet.rng.below(fleet.workers.size)
    match fleet.rng.below(20) {
      0 if deaths < 9 => {  // An answer may fail at its tenth.
        deaths += 1
        fleet.state.remove_worker(edit fleet.tx, fleet.workers.remove(index).id)
        fleet.add_worker()
      }
      1 => fleet.state.wait(10s)
      2..=5 => fleet.read_orders(index)
      6..=9 => fleet.read_notice(fleet.rng.below(fleet.callers.size))
      10 if is_kept and fleet.rng.below(10) == 0 =>
        fleet.rejoin(fleet.rng.below(fleet.callers.size))
      else => fleet.work(index)
    }
  }
}
