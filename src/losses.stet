// Counts the workers that an answer has lost since it last got any further. Without that, a
// restart point or a question that crashes its worker would go on to crash all of them for ever.

const losses_per_point = 3

// This leaves one try from the start, after each of an answer's three points has had its turn.
const max_losses = 10

// A worker that wasn't seen alive this long after a counted loss probably went down with the same
// machine, so it isn't counted again.
const same_outage = 1s

// The least time that an answer pauses after each loss but the first. The next worker to crash is
// then counted, however quickly it does so.
const pause = same_outage + 250ms

pub type Remedy = try_again | try_earlier_point | give_up

pub type Losses {
  most_pages: Size = 0,  // the most that the answer has had, so that a discard isn't a fresh start
  pub readonly total: Int = 0,
  pub readonly count: Int = 0,  // leaves out those that went down with another
  counted_at: MonotonicTime? = none,
  pub readonly paused_until: MonotonicTime? = none,
}

pub fn Losses.new() -> Losses { Losses {} }

pub fn Losses.note_progress(edit self, page_count: Size) {
  claim @count == if page_count > old @most_pages { 0 } else { old @count }
  claim @total == if page_count > old @most_pages { 0 } else { old @total }

  if page_count > @most_pages { self = Losses { most_pages: page_count } }
}

// The oldest worker may be next in a rolling restart, and the newest may be one that keeps crashing
// and coming back, so the answer tries each by turns.
pub fn Losses.prefers_newest(self) -> Bool { @total > 0 and @total % 2 == 0 }

// `last_seen` is well before `now` if the worker died silently, and had to time out.
pub fn Losses.add(edit self, last_seen: MonotonicTime, now: MonotonicTime) -> Remedy {
  claim @total == old @total + 1
  claim if @total == 1 {
    @paused_until is none
  } else {
    @paused_until is some(end) and now + 1s <= end <= now + 1.5s
  }

  claim @count == old @count + 1 or (@count == old @count and result is :try_again)
  claim if result is :give_up { @count >= 10 }
  claim if result is :try_earlier_point { @count % 3 == 0 }

  @total += 1
  @paused_until = if @total == 1 { none } else { now + pause }
  if @counted_at is some(then) and last_seen - then < same_outage { return :try_again }
  @counted_at = now
  @count += 1
  if @count >= max_losses { return :give_up }
  if @count % losses_per_point == 0 { :try_earlier_point } else { :try_again }
}

pub fn Losses.end_pause(edit self) { @paused_until = none }

test "getting further than before clears the count, and getting as far again doesn't" {
  var losses = Losses()
  start = Clock.monotonic()
  times = List.filled_by(6, seconds => start + 1s * seconds)
  losses.note_progress(5)
  for now in times[..2] { expect losses.add(now, now) == :try_again }
  losses.note_progress(5)
  expect losses.add(times[2], times[2]) == :try_earlier_point
  for now in times[3..5] { expect losses.add(now, now) == :try_again }
  losses.note_progress(6)
  expect losses.add(times[5], times[5]) == :try_again
}
