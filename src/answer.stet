// One answer, written by one worker after another. This module decides where a worker starts, and
// whether its pages may be joined to those that are already there.
import shared_state { Visitor }
import ./blob { Blob }
import ./transcript { Failure, Notice, Place, Transcript }

// The newest may have no page after it yet, and the next may turn out to be bad.
const max_points = 3

// A worker's state just after it sent the page numbered `after`.
pub data Point {
  after: Size,
  format: Text,
  state: Blob,
  pages: ProofOnly<List<Blob>> = proof_only([]),  // the book so far, as that worker had it
}

// One worker's go at the answer. Until it has reached the transcript's end, it's repeating pages.
pub data Run {
  format: Text,
  after: Size,    // the page that its restart point follows, or 0 if it had none
  reached: Size,  // the last page that it has had accepted, or `after`

  // The book so far, as this worker has it: its restart point's pages, and then its own.
  pages: ProofOnly<List<Blob>>,
  origin: ProofOnly<Point?>,  // its restart point
}

// What became of a worker's page, or of its word that there are no more. Only `accepted` changes
// anything.
pub type Verdict = accepted | differs | out_of_order

pub type Answer {
  pub readonly transcript: Transcript = Transcript(),
  pub readonly format: Text? = none,      // that of the worker who last added a page
  pub readonly points: List<Point> = [],  // oldest first
  pub readonly run: Run? = none,
}
  // Every point that's kept comes after pages that still stand.
  claim every point in @points { begins_with(@transcript.pages(), point.after, point.pages) }

  // The running worker agrees with the transcript as far as it has got.
  claim if @run is some(run) { begins_with(@transcript.pages(), run.reached, run.pages) }

  // It has a page to repeat, unless it began at the start and so relies on nobody.
  claim if @run is some(run) {
    run.after <= run.reached and (run.after == 0 or run.after < @transcript.page_count())
  }

  // Its restart point is in its own format, and the pages before that point still stand.
  claim if @run is some(run) {
    match run.origin {
      some(point) => point.format == run.format
        and point.after == run.after
        and begins_with(@transcript.pages(), point.after, point.pages)
      none => run.after == 0
    }
  }

  // Until it has sent a page, there's no later point that it could have been given.
  claim if @run is some(run) and run.reached == run.after {
    every point in @points {
      if point.format == run.format and point.after < @transcript.pages().size {
        point.after <= run.after
      }
    }
  }

  // The points are in the order of their pages.
  claim every i in 0..@points.size {
    every j in 0..i { @points[j].after < @points[i].after }
  }

  // Nobody writes to an answer that has ended.
  claim @run is none or @transcript.ending is none

  // The answer takes on a worker's format when that worker adds a page, and at no other time.
  claim every method {
    @format
      == if @transcript.pages().size > (old @transcript.pages()).size {
        old @run?.format
      } else {
        old @format
      }
  }

  claim every method except [offer_point, discard_unmatched, distrust_point, give_up] {
    identical(@points, old @points)
  }

  // A run stays the same one until another is begun.
  claim every method except [begin_run] {
    if @run is some(run) {
      old @run is some(before) and run.format == before.format and run.origin == before.origin
    }
  }

spec fn begins_with(pages: [Blob], count: Int, start: [Blob]) -> Bool {
  0 <= count <= pages.size and start == pages[..count]
}

// Whether the transcript is just what the running worker would have made of the book, and that
// worker either made all of it or has matched at least one page beyond its restart point.
pub spec fn is_joined(run: Run?, pages: [Blob]) -> Bool {
  run is some(running)
    and running.pages == pages
    and (running.after == 0 or running.after < pages.size)
}

pub fn Answer.new() -> Answer { Answer {} }

pub fn Answer.visit_tables(edit self, edit visitor: Visitor) {
  @transcript.visit_tables(edit visitor)
}

pub fn Answer.take_notice(edit self) -> Notice? { @transcript.take_notice() }

pub fn Answer.rewind(edit self, place: Place) { @transcript.rewind(place) }

// Begins a new worker's run, in place of any other, and returns the latest point that it can use.
// A point is usable only if a page follows it, since otherwise there'd be no overlap to check.
pub fn Answer.begin_run(edit self, format: Str) -> Point? {
  require @transcript.ending is none
  claim @transcript.pages() == old @transcript.pages()
  claim @run is some(run)
    and run.format == format
    and run.origin == result
    and run.after == run.reached == (result?.after else 0)
  claim if result is some(point) {
    @points.has(point)
      and point.format == format
      and point.after < @transcript.pages().size
      and point.pages == @transcript.pages()[..point.after]
  }

  // No usable point is later.
  claim every other in @points {
    if other.format == format and other.after < @transcript.pages().size {
      result is some(point) and other.after <= point.after
    }
  }

  page_count = @transcript.page_count()
  point = @points.last_where(point => point.format == format and point.after < page_count)
  after = point?.after else 0
  @run = Run {
    format,
    after,
    reached: after,
    pages: proof_only(@transcript.pages()[..after]),
    origin: proof_only(point),
  }

  point
}

// Compares a page that's repeated, and adds one that's new.
pub fn Answer.offer_page(edit self, number: Int, bytes: Blob) -> Verdict {
  // The only change to the pages is to add this one under its own number, after a checked join.
  claim @transcript.pages() == old @transcript.pages()
    or (result is :accepted
      and @transcript.pages() == old @transcript.pages() + [bytes]
      and number == @transcript.pages().size
      and is_joined(old @run, old @transcript.pages()))

  // The worker's next page is accepted, unless the transcript has other bytes under that number.
  claim if old @run is some(run) and number == run.reached + 1 {
    if number <= (old @transcript.pages()).size and (old @transcript.pages())[number - 1] != bytes {
      result is :differs and identical(self, old self)
    } else {
      result is :accepted
        and @run is some(after)
        and after.pages == run.pages + [bytes]
        and after.after == run.after
    }
  } else {
    result is :out_of_order and identical(self, old self)
  }

  edit run = @run else return :out_of_order
  if number != run.reached + 1 { return :out_of_order }
  if number > @transcript.page_count() {
    @transcript.add(bytes)
    @format = run.format
  } else if not @transcript.matches(number, bytes) {
    return :differs
  }

  run.reached += 1
  run.pages = proof_only(run.pages + [bytes])
  :accepted
}

// Completes the answer, unless the worker has left out pages that another one sent.
pub fn Answer.offer_end(edit self, page_count: Int) -> Verdict {
  claim (result is :accepted)
    == (is_joined(old @run, old @transcript.pages())
      and page_count == (old @transcript.pages()).size)
  claim @transcript.pages() == old @transcript.pages()
  claim @transcript.ending
    == if result is :accepted { some(:complete) } else { old @transcript.ending }

  run = @run else return :out_of_order
  if page_count != run.reached { return :out_of_order }
  if page_count < @transcript.page_count() { return :differs }
  @run = none
  @transcript.end(:complete)
  :accepted
}

// Keeps a restart point, if it follows the transcript's last page. Those of a worker that's still
// repeating pages are left out, since it may yet turn out to differ.
pub fn Answer.offer_point(edit self, after: Int, state: Blob) -> Verdict {
  claim identical(@transcript, old @transcript)

  // Only the oldest of four, or one that's being replaced, makes way for a new point.
  claim every index, point in old @points {
    @points.has(point) or point.after == after or (index == 0 and (old @points).size >= 3)
  }

  // A worker that has caught up leaves its own state, in its own format, as the newest point.
  claim if old @run is some(run)
      and after > 0
      and after == run.reached == @transcript.page_count() {
    @points.last() is some(point)
      and point.after == after
      and point.state == state
      and point.format == run.format
  } else {
    identical(@points, old @points)
  }

  run = @run else return :out_of_order
  if after != run.reached { return :out_of_order }
  if after == 0 or after < @transcript.page_count() { return :accepted }
  @points.retain(point => point.after < after)
  @points.push(Point { after: run.reached, format: run.format, state, pages: run.pages })
  if @points.size > max_points { _ = @points.remove(0) }
  :accepted
}

// Settles a difference in the running worker's favor, by discarding the pages that it hasn't
// repeated. It refuses if that would leave no overlap between the worker and its restart point.
pub fn Answer.discard_unmatched(edit self) -> Bool {
  // What's left is exactly the pages that the worker agrees with.
  claim if result { is_joined(old @run, @transcript.pages()) } else { identical(self, old self) }
  claim every point in old @points { @points.has(point) or point.after > @transcript.pages().size }
  claim result == (old @run is some(run) and (run.after == 0 or run.after < run.reached))

  run = @run else return false
  if run.after > 0 and run.reached == run.after { return false }
  @transcript.cut_back(run.reached)
  @points.retain(point => point.after <= run.reached)
  true
}

// Forgets the point that the latest run began from, so that the next begins from an earlier one.
// Returns false if it began from the start.
pub fn Answer.distrust_point(edit self) -> ignorable Bool {
  claim every point in old @points { @points.has(point) == (old @run?.after != point.after) }
  claim identical(@transcript, old @transcript)

  run = @run else return false
  @points.retain(point => point.after != run.after)
  run.after > 0
}

// A kept answer may stay for minutes after this, and its points are no use to anyone. If it failed
// for lack of memory, the latest may be what there was no room for.
pub fn Answer.give_up(edit self, failure: Failure) {
  require @transcript.ending is none
  claim @points.is_empty()

  @run = none
  @points.clear()
  @transcript.end(:failed(failure))
}
