// One answer's pages, and how far its caller has been told of them. Workers write at their own
// pace and the caller reads at its own, so a slow caller holds up nobody.
import shared_state { Table, Visitor }

pub type Blob = Frozen<List<u8>>

pub type Ending = complete | failed(Failure)

// Why an answer can't be finished.
pub table Failure | word: Str {
  bad_input       | "bad-input"
  too_large       | "too-large"
  relay_full      | "relay-full"
  workers_failing | "workers-failing"
}

// What a caller is told. Pages are numbered from 1, and a discard includes both of its ends.
pub type Notice =
  | page(number: Int, bytes: Blob)
  | discard(first: Int, last: Int)
  | done(page_count: Int)
  | failed(Failure)

pub type Transcript {
  by_number: Table<Int, Blob> = Table(),
  pub readonly page_count: Size = 0,
  pub readonly byte_count: Int = 0,
  pub readonly ending: Ending? = none,
  held: Size = 0,      // how many pages the caller has
  standing: Size = 0,  // how many of those haven't been cut since it got them
}

pub fn Transcript.new() -> Transcript { Transcript {} }

pub fn Transcript.visit_tables(edit self, edit visitor: Visitor) { @by_number.visit(edit visitor) }

// Returns whether the page with this number has exactly these bytes.
pub fn Transcript.matches(self, number: Int, bytes: Blob) -> Bool {
  require 1 <= number <= @page_count

  @by_number.at(number).value == bytes.value
}

pub fn Transcript.add(edit self, bytes: Blob) {
  require @ending is none

  @page_count += 1
  @byte_count += bytes.value.size
  @by_number.put(@page_count, bytes)
}

// Removes all but the first `kept` pages.
pub fn Transcript.cut_back(edit self, kept: Size) {
  require @ending is none and kept <= @page_count

  for number in kept + 1..@page_count + 1 {
    @byte_count -= @by_number.at(number).value.size
    @by_number.remove(number)
  }

  @page_count = kept
  @standing = min(@standing, kept)
}

pub fn Transcript.end(edit self, ending: Ending) {
  require @ending is none

  @ending = ending
}

pub fn Transcript.has_notice(self) -> Bool {
  @standing < @held or @held < @page_count or @ending is not none
}

// Returns the next thing to tell the caller, and counts it as told.
pub fn Transcript.take_notice(edit self) -> Notice? {
  if @standing < @held {
    last = @held
    @held = @standing
    return :discard(@standing + 1, last)
  }

  if @held < @page_count {
    @held += 1
    @standing = @held
    return :page(@held, @by_number.at(@held))
  }

  match try @ending {
    :complete => :done(@page_count)
    :failed(failure) => :failed(failure)
  }
}
