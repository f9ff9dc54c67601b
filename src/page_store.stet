// Holds one answer's pages, with small ones packed together into sheaves. On its own, a small page
// would share a block of memory with other answers' pages, so forgetting its answer might free
// nothing. And a cut would take memory for each page that it removed.
import shared_state { Table, Visitor }
import ./blob { Blob }

// The most that a sheaf of several pages holds. Blocks of about this size aren't shared.
const max_sheaf_size = 64_000

// What a sheaf needs for each page, besides its bytes.
const page_overhead = 8

// One or more pages in a row, end to end.
type Sheaf {
  first: Size,  // the index of its first page in the answer
  bytes: Blob,
  ends: List<Size>,
  pages: ProofOnly<List<Blob>>,
}
  claim 1 <= @ends.size == @pages.size and @bytes.value.size == total_size(@pages)
  claim every index, page in @pages { holds(@bytes.value, @ends, index, page) }

spec fn total_size(pages: [Blob]) -> Int { pages.sum(page => page.value.size) }

spec fn holds(bytes: [u8], ends: [Size], index: Int, page: Blob) -> Bool {
  end = ends.get(index) else return false
  start = ends.get(index - 1) else 0
  start <= end <= bytes.size and bytes[start..end] == page.value
}

fn Sheaf.new(first: Size, pages: [Blob]) -> Sheaf {
  require not pages.is_empty()
  claim result.first == first and result.pages == pages

  if pages is [page] {
    return Sheaf { first, bytes: page, ends: [page.value.size], pages: proof_only(pages) }
  }

  var bytes = List<u8>(), ends = List<Size>()
  bytes.reserve(pages.sum(page => page.value.size))
  for at, page in pages {
    invariant ends.size == at and bytes.size == (ends.last() else 0) == total_size(pages[..at])

    bytes.extend(page.value)
    ends.push(bytes.size)
  }

  Sheaf { first, bytes: Frozen.of(bytes), ends, pages: proof_only(pages) }
}

fn Sheaf.page(self, index: Int) -> Blob {
  require 0 <= index < @ends.size
  claim result == @pages[index]

  if @ends.size == 1 { return @bytes }
  start = if index == 0 { 0 } else { @ends[index - 1] }
  Frozen.of(copy @bytes.value[start..@ends[index]])
}

pub type PageStore {
  sheaves: Table<Int, Sheaf> = Table(),
  sheaf_count: Size = 0,
  packed_count: Size = 0,             // how many pages the sheaves hold
  loose: Table<Int, Blob> = Table(),  // the later pages, by their indexes in the answer
  loose_size: Int = 0,                // what those would need in a sheaf
  pub readonly page_count: Size = 0,
  pub readonly byte_count: Int = 0,
  pub readonly pages: ProofOnly<List<Blob>> = proof_only([]),
}
  claim @packed_count <= @page_count == @pages.size and @byte_count == total_size(@pages)
  claim every index in @packed_count..@page_count { @loose.get(index) == @pages[index] }
  claim @start_of(0) == 0
  claim every at in 0..@sheaf_count {
    @sheaves.get(at) is some(sheaf)
      and sheaf.first + sheaf.pages.size == @start_of(at + 1) <= @packed_count
      and sheaf.pages == @pages[sheaf.first..@start_of(at + 1)]
  }
  claim every later in 0..@sheaf_count {
    every at in 0..later { @start_of(at) < @start_of(later) }
  }

// How many pages come before this sheaf, or before the loose ones.
spec fn PageStore.start_of(self, at: Int) -> Int {
  if at < @sheaf_count and @sheaves.get(at) is some(sheaf) { sheaf.first } else { @packed_count }
}

pub fn PageStore.new() -> PageStore {
  claim result.pages.is_empty()

  PageStore {}
}

pub fn PageStore.visit_tables(edit self, edit visitor: Visitor) {
  claim @pages == old @pages

  @sheaves.visit(edit visitor)
  @loose.visit(edit visitor)
}

pub fn PageStore.page(self, index: Int) -> Blob {
  require 0 <= index < @page_count
  claim result == @pages[index]

  if index >= @packed_count { return @loose.at(index) }
  var low = 0, high: Int = @sheaf_count
  while high - low > 1 {
    invariant 0 <= low < high <= @sheaf_count and @start_of(low) <= index < @start_of(high)

    middle = (low + high) / 2
    if @sheaves.at(middle).first <= index { low = middle } else { high = middle }
  }

  sheaf = @sheaves.at(low)
  sheaf.page(index - sheaf.first)
}

pub fn PageStore.add(edit self, page: Blob) {
  claim @pages == old @pages + [page]

  size = page.value.size + page_overhead
  if @loose_size + size > max_sheaf_size { @pack() }
  @loose.put(@page_count, page)
  @loose_size += size
  @page_count += 1
  @byte_count += page.value.size
  @pages = proof_only(@pages + [page])
}

// Makes a sheaf of any loose pages.
pub fn PageStore.pack(edit self) {
  claim @pages == old @pages and @packed_count == @page_count

  if @packed_count == @page_count { return }
  pages = List.filled_by(@page_count - @packed_count, at => copy @loose.at(@packed_count + at))
  @sheaves.put(@sheaf_count, Sheaf(@packed_count, pages))
  @sheaf_count += 1
  @packed_count = @page_count
  @loose = Table()
  @loose_size = 0
}

// Removes all but the first `kept` pages.
pub fn PageStore.truncate(edit self, kept: Size) {
  require kept <= @page_count
  claim @pages == (old @pages)[..kept]

  while @page_count > kept {
    invariant kept <= @page_count and @pages.is_prefix_of(old @pages)

    last = @pop_sheaf()
    for index in last.first..kept {
      invariant @pages == (old @pages)[..index]

      @add(last.page(index - last.first))
    }
  }
}

fn PageStore.pop_sheaf(edit self) -> Sheaf {
  require @page_count > 0
  claim @pages + result.pages == old @pages and result.first == @page_count

  @pack()
  last = copy @sheaves.at(@sheaf_count - 1)
  @sheaves.remove(@sheaf_count - 1)
  @sheaf_count -= 1
  @packed_count = last.first
  @page_count = last.first
  @byte_count -= last.bytes.value.size
  @pages = proof_only(@pages[..last.first])
  last
}
