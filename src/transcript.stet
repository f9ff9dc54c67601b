// One answer's pages, and how far its caller has been told of them. Workers write at their own
// pace and the caller reads at its own, so a slow caller holds up nobody.
import shared_state { Visitor }
import ./blob { Blob }
import ./page_store { PageStore }

pub type Ending = complete | failed(Failure)

// Why an answer can't be finished.
pub table Failure | word: Str {
  bad_input       | "bad-input"
  too_large       | "too-large"
  relay_full      | "relay-full"
  workers_failing | "workers-failing"
}

// What a caller is told. Pages are numbered from 1, and a discard includes both of its ends.
pub type Notice =
  | page(number: Int, bytes: Blob)
  | discard(first: Int, last: Int)
  | done(page_count: Int)
  | failed(Failure)

// Names a caller's copy: the first `page_count` pages, as they stood after `cut_count` cuts.
pub data Place { cut_count: Size = 0, page_count: Size = 0 }

// The transcript had `page_count` pages, and lost all but the first `kept`.
pub data Cut { page_count: Size, kept: Size, pages: ProofOnly<List<Blob>> }

pub type Transcript {
  store: PageStore = PageStore(),
  pub readonly cuts: Frozen<List<Cut>> = Frozen.of([]),  // oldest first
  pub readonly ending: Ending? = none,
  held: Size = 0,      // how many pages the caller has
  standing: Size = 0,  // how many of those haven't been cut since it got them

  // For proofs: the copy of a caller that has obeyed every notice.
  pub readonly callers_copy: ProofOnly<List<Blob>> = proof_only([]),

  // For proofs: the fewest pages that there have been since the caller was last told anything.
  pub readonly fewest_pages: ProofOnly<Int> = proof_only(0),
}
  claim @fewest_pages <= @page_count()
  claim @callers_copy.size == @held and @standing <= @held and @standing <= @page_count()
  claim every index in 0..@standing { @callers_copy[index] == @pages()[index] }

  // A page of the caller's stands unless the transcript has been too short to hold it.
  claim @standing == min(@held, @fewest_pages)
  claim every method except [take_notice, rewind] {
    @callers_copy == old @callers_copy and @fewest_pages == min(old @fewest_pages, @pages().size)
  }

  // The pages that a cut kept are the first of those that came after it.
  claim every index, cut in @cuts.value {
    cut.kept <= cut.page_count == cut.pages.size
      and cut.pages[..cut.kept].is_prefix_of(@edition(index + 1))
  }

  // A place never comes to name another copy.
  claim every method { keeps_places(old self, self) }

pub spec fn Transcript.pages(self) -> [Blob] { @store.pages }

// All the pages that there came to be after this many cuts, and before the next.
pub spec fn Transcript.edition(self, cut_count: Int) -> [Blob] {
  if @cuts.value.get(cut_count) is some(cut) { cut.pages } else { @pages() }
}

pub spec fn Transcript.copy_at(self, place: Place) -> [Blob]? {
  pages = @edition(place.cut_count)
  if place.cut_count > @cuts.value.size or place.page_count > pages.size { return none }
  pages[..place.page_count]
}

pub spec fn records_cut(before: Transcript, after: Transcript, kept: Int) -> Bool {
  after.cuts.value.size == before.cuts.value.size + 1
    and before.cuts.value.is_prefix_of(after.cuts.value)
    and after.cuts.value.last() is some(cut)
    and cut.kept == kept
    and cut.pages == before.pages()
}

pub spec fn keeps_places(before: Transcript, after: Transcript) -> Bool {
  every place: Place {
    before.copy_at(place) is none or after.copy_at(place) == before.copy_at(place)
  }
}

// What PROTOCOL.md tells a caller to do with a notice.
spec fn obeyed(pages: [Blob], notice: Notice?) -> [Blob] {
  match notice {
    some(:page(_, bytes)) => pages + [bytes]
    some(:discard(first, _)) if 1 <= first <= pages.size => pages[..first - 1]
    else => pages
  }
}

pub fn Transcript.new() -> Transcript { Transcript {} }

pub fn Transcript.page_count(self) -> Size {
  claim result == @pages().size

  @store.page_count
}

pub fn Transcript.byte_count(self) -> Int {
  claim result == @pages().sum(page => page.value.size)

  @store.byte_count
}

pub fn Transcript.visit_tables(edit self, edit visitor: Visitor) {
  @store.visit_tables(edit visitor)
}

// Returns whether the page with this number has exactly these bytes.
pub fn Transcript.matches(self, number: Int, bytes: Blob) -> Bool {
  require 1 <= number <= @page_count()
  claim result == (@pages()[number - 1].value == bytes.value)

  @store.page(number - 1).value == bytes.value
}

pub fn Transcript.add(edit self, bytes: Blob) {
  require @ending is none
  claim @pages() == old @pages() + [bytes]

  @store.add(bytes)
}

// Removes all but the first `kept` pages.
pub fn Transcript.cut_back(edit self, kept: Size) {
  require @ending is none and kept <= @page_count()
  claim @pages() == (old @pages())[..kept]
  claim records_cut(old self, self, kept)

  cut = Cut { page_count: @page_count(), kept, pages: @store.pages }
  @cuts.edit_value(cuts => cuts.push(cut))
  @store.truncate(kept)
  @fewest_pages = proof_only(min(@fewest_pages, kept))
  @standing = min(@standing, kept)
}

pub fn Transcript.end(edit self, ending: Ending) {
  require @ending is none

  @store.pack()
  @ending = ending
}

// Names the copy that the caller has just after a notice.
pub fn Transcript.callers_place(self) -> Place {
  Place { cut_count: @cuts.value.size, page_count: @held }
}

// Returns whether a caller could have had this copy.
pub fn Transcript.has_place(self, place: Place) -> Bool {
  claim result == (@copy_at(place) is not none)

  place.cut_count <= @cuts.value.size
    and place.page_count <= (@cuts.value.get(place.cut_count)?.page_count else @page_count())
}

// Takes the caller to have this copy, whatever it has been told.
pub fn Transcript.rewind(edit self, place: Place) {
  require @has_place(place)
  claim (old self).copy_at(place) == @callers_copy
  claim @pages() == old @pages() and @cuts == old @cuts and @ending == old @ending

  // The pages that it will be told to discard are just those that a later cut took.
  claim every number in 1..=place.page_count {
    (number > @fewest_pages)
      == any at in place.cut_count..@cuts.value.size { number > @cuts.value[at].kept }
  }

  var standing = place.page_count
  for index in place.cut_count..@cuts.value.size {
    invariant @edition(index)[..standing] == @edition(place.cut_count)[..standing]

    standing = min(standing, @cuts.value[index].kept)
  }

  @callers_copy = proof_only(@edition(place.cut_count)[..place.page_count])
  @held = place.page_count
  @standing = standing
  @fewest_pages = proof_only(standing)
}

pub fn Transcript.has_notice(self) -> Bool {
  @standing < @held or @held < @page_count() or @ending is not none
}

// Returns the next thing to tell the caller, and counts it as told.
pub fn Transcript.take_notice(edit self) -> Notice? {
  claim @callers_copy == obeyed(old @callers_copy, result)
  claim @pages() == old @pages() and @fewest_pages == @pages().size

  // A page is always the next one, and never lands on top of one that should have been discarded.
  claim if result is some(:page(number, _)) {
    number == @callers_copy.size and number <= @pages().size and @callers_copy == @pages()[..number]
  }

  // A discard runs to the end of the caller's copy, and leaves only pages that still stand.
  claim if result is some(:discard(first, last)) {
    1 <= first <= last
      and last == (old @callers_copy).size
      and first - 1 <= @pages().size
      and @callers_copy == @pages()[..first - 1]
  }

  // It's of exactly the pages that were cut after the caller got them, and it comes first.
  claim (result is some(:discard(_, _))) == (old @fewest_pages < (old @callers_copy).size)
  claim if result is some(:discard(first, _)) { first == old @fewest_pages + 1 }

  // A finished copy has every page, once and in order.
  claim if result is some(:done(count)) {
    @ending is some(:complete) and @callers_copy == @pages() and count == @pages().size
  }

  // A failure is reported as what it was, and after all the pages.
  claim if result is some(:failed(failure)) {
    @ending == some(:failed(failure)) and @callers_copy == @pages()
  }

  // The caller can come back to the copy that it now has.
  claim @copy_at(@callers_place()) == @callers_copy

  // Nothing is held back.
  claim (result is not none) == (old self).has_notice()
  claim if result is none { @callers_copy == @pages() and @ending is none }

  @fewest_pages = proof_only(@page_count())
  if @standing < @held {
    last = @held
    @held = @standing
    @callers_copy = proof_only(@callers_copy[..@held])
    return :discard(@standing + 1, last)
  }

  if @held < @page_count() {
    @callers_copy = proof_only(@callers_copy + [@pages()[@held]])
    @held += 1
    @standing = @held
    return :page(@held, @store.page(@held - 1))
  }

  match try @ending {
    :complete => :done(@page_count())
    :failed(failure) => :failed(failure)
  }
}
