// One answer, written by one worker after another. This module decides where a worker starts, and
// whether its pages may be joined to those that are already there.
import shared_state { Visitor }
import ./transcript { Blob, Failure, Notice, Transcript }

// The newest may have no page after it yet, and the next may turn out to be bad.
const max_points = 3

// A worker's state just after it sent the page numbered `after`.
pub data Point { after: Size, format: Text, state: Blob }

// One worker's go at the answer. Until it has reached the transcript's end, it's repeating pages.
type Run {
  format: Text,
  after: Size,    // the page that its restart point follows, or 0 if it had none
  reached: Size,  // the last page that it has had accepted, or `after`
}

// What became of a worker's page, or of its word that there are no more. Only `accepted` changes
// anything.
pub type Verdict = accepted | differs | out_of_order

pub type Answer {
  pub readonly transcript: Transcript = Transcript(),
  pub readonly format: Text? = none,  // that of the worker who last added a page
  points: List<Point> = [],           // oldest first
  run: Run? = none,
}

pub fn Answer.new() -> Answer { Answer {} }

pub fn Answer.visit_tables(edit self, edit visitor: Visitor) {
  @transcript.visit_tables(edit visitor)
}

pub fn Answer.take_notice(edit self) -> Notice? { @transcript.take_notice() }

// Begins a new worker's run, in place of any other, and returns the latest point that it can use.
// A point is usable only if a page follows it, since otherwise there'd be no overlap to check.
pub fn Answer.begin_run(edit self, format: Str) -> Point? {
  require @transcript.ending is none

  page_count = @transcript.page_count
  point = @points.last_where(point => point.format == format and point.after < page_count)
  after = point?.after else 0
  @run = Run { format, after, reached: after }
  point
}

// Compares a page that's repeated, and adds one that's new.
pub fn Answer.offer_page(edit self, number: Int, bytes: Blob) -> Verdict {
  edit run = @run else return :out_of_order
  if number != run.reached + 1 { return :out_of_order }
  if number > @transcript.page_count {
    @transcript.add(bytes)
    @format = run.format
  } else if not @transcript.matches(number, bytes) {
    return :differs
  }

  run.reached += 1
  :accepted
}

// Completes the answer, unless the worker has left out pages that another one sent.
pub fn Answer.offer_end(edit self, page_count: Int) -> Verdict {
  run = @run else return :out_of_order
  if page_count != run.reached { return :out_of_order }
  if page_count < @transcript.page_count { return :differs }
  @run = none
  @transcript.end(:complete)
  :accepted
}

// Keeps a restart point, if it follows the transcript's last page. Those of a worker that's still
// repeating pages are left out, since it may yet turn out to differ.
pub fn Answer.offer_point(edit self, after: Int, state: Blob) -> Verdict {
  run = @run else return :out_of_order
  if after != run.reached { return :out_of_order }
  if after == 0 or after < @transcript.page_count { return :accepted }
  @points.retain(point => point.after < after)
  @points.push(Point { after: run.reached, format: run.format, state })
  if @points.size > max_points { _ = @points.remove(0) }
  :accepted
}

// Settles a difference in the running worker's favor, by discarding the pages that it hasn't
// repeated. It refuses if that would leave no overlap between the worker and its restart point.
pub fn Answer.discard_unmatched(edit self) -> Bool {
  run = @run else return false
  if run.after > 0 and run.reached == run.after { return false }
  @transcript.cut_back(run.reached)
  @points.retain(point => point.after <= run.reached)
  true
}

// Forgets the point that the latest run began from, so that the next begins from an earlier one.
// Returns false if it began from the start.
pub fn Answer.distrust_point(edit self) -> ignorable Bool {
  run = @run else return false
  @points.retain(point => point.after != run.after)
  run.after > 0
}

pub fn Answer.give_up(edit self, failure: Failure) {
  require @transcript.ending is none

  @run = none
  @transcript.end(:failed(failure))
}
