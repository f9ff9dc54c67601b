// The sizes are on both sides of what fits in a sheaf, and the runs fill several.
table PageSize | bytes: Size {
  empty        | 0
  small        | 700
  third        | 21_000
  whole        | 63_992
  large        | 70_000
}

type RunLength = Int where 0 <= it <= 12
type Step = add(PageSize, RunLength) | truncate(u8) | pack
type Steps = List<Step> where it.size <= 12

test "a store has the same pages as a list" (steps: Steps) {
  var store = PageStore(), pages = List<Blob>(), serial = 0
  for step in steps {
    match step {
      :add(size, count) => for _ in 0..count {
        serial += 1
        page = Frozen.of(List.filled(size.bytes, u8(serial)))
        store.add(page)
        pages.push(page)
      }
      :truncate(n) => {
        pages.truncate(n % (pages.size + 1))
        store.truncate(pages.size)
      }
      :pack => store.pack()
    }
  }

  expect List.filled_by(store.page_count, index => store.page(index)) == pages
  expect store.byte_count == pages.sum(page => page.value.size)
}

test "small pages share a sheaf, even empty ones, and a large one has its own" {
  (size, count, sheaves) = each((2000, 310, 10), (0, 16_000, 2), (100_000, 3, 3))
  var store = PageStore()
  for _ in 0..count { store.add(Frozen.of(List.filled(size, u8(1)))) }
  store.pack()
  expect store.sheaf_count == sheaves
}
