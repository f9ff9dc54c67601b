// One answer, written by one worker after another. This module decides where a worker starts, and
// whether its pages may be joined to those that are already there.
import shared_state { Visitor }
import ./transcript { Blob, Failure, Notice, Transcript }

// One worker's go at the answer. Until it has reached the transcript's end, it's repeating pages.
type Run {
  reached: Size,  // the number of the last page that it has sent and had accepted
}

// What became of a worker's page, or of its word that there are no more. Only `accepted` changes
// anything.
pub type Verdict = accepted | differs | out_of_order

pub type Answer { pub readonly transcript: Transcript = Transcript(), run: Run? = none }

pub fn Answer.new() -> Answer { Answer {} }

pub fn Answer.visit_tables(edit self, edit visitor: Visitor) {
  @transcript.visit_tables(edit visitor)
}

pub fn Answer.take_notice(edit self) -> Notice? { @transcript.take_notice() }

// Begins a new worker's run, in place of any other.
pub fn Answer.begin_run(edit self) {
  require @transcript.ending is none

  @run = Run { reached: 0 }
}

// Compares a page that's repeated, and adds one that's new.
pub fn Answer.offer_page(edit self, number: Int, bytes: Blob) -> Verdict {
  edit run = @run else return :out_of_order
  if number != run.reached + 1 { return :out_of_order }
  if number > @transcript.page_count {
    @transcript.add(bytes)
  } else if not @transcript.matches(number, bytes) {
    return :differs
  }

  run.reached += 1
  :accepted
}

// Completes the answer, unless the worker has left out pages that another one sent.
pub fn Answer.offer_end(edit self, page_count: Int) -> Verdict {
  run = @run else return :out_of_order
  if page_count != run.reached { return :out_of_order }
  if page_count < @transcript.page_count { return :differs }
  @run = none
  @transcript.end(:complete)
  :accepted
}

// Settles a difference in the running worker's favor, by discarding the pages that it hasn't
// repeated.
pub fn Answer.discard_unmatched(edit self) {
  run = @run else return
  @transcript.cut_back(run.reached)
}

pub fn Answer.give_up(edit self, failure: Failure) {
  require @transcript.ending is none

  @run = none
  @transcript.end(:failed(failure))
}
