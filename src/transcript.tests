import ./helpers { blob, obey }

fn with_pages(pages: [Str]) -> Transcript {
  var transcript = Transcript()
  for page in pages { transcript.add(blob(page)) }
  transcript
}

test "a caller is told of each page in order, and then of the end" {
  var transcript = with_pages(["a", ""])
  expect transcript.take_notice() == :page(1, blob("a"))
  expect transcript.take_notice() == :page(2, blob(""))
  expect transcript.take_notice() is none
  transcript.end(:complete)
  expect transcript.take_notice() == :done(2)
}

test "a discard names only the pages that the caller has" {
  var transcript = with_pages(["a", "b", "c", "d"])
  for _ in 0..3 { _ = transcript.take_notice() }
  transcript.cut_back(1)
  transcript.add(blob("B"))
  expect transcript.take_notice() == :discard(2, 3)
  expect transcript.take_notice() == :page(2, blob("B"))
}

test "a caller that hasn't reached a cut never hears of it" {
  var transcript = with_pages(["a", "b"])
  _ = transcript.take_notice()
  transcript.cut_back(1)
  transcript.add(blob("B"))
  expect transcript.take_notice() == :page(2, blob("B"))
}

type Step = add(u8) | cut(u8) | tell

test "a caller ends with the transcript's pages, however far it lags" (steps: List<Step>) {
  var transcript = Transcript(), written = List<Text>(), received = List<Text>()
  for step in steps {
    match step {
      :add(n) => {
        transcript.add(blob("{n}"))
        written.push("{n}")
      }
      :cut(n) => {
        written.truncate(n % (written.size + 1))
        transcript.cut_back(written.size)
      }
      :tell => {
        had_notice = transcript.has_notice()
        notice = transcript.take_notice()
        expect had_notice == (notice is not none)
        if notice is some(told) { obey(edit received, told) }
      }
    }
  }

  while transcript.take_notice() is some(notice) { obey(edit received, notice) }
  expect received == written
  expect transcript.byte_count() == written.sum(page => page.size)
}

test "a place is only one that the transcript has reached" {
  var transcript = with_pages(["a", "b", "c"])
  transcript.cut_back(1)
  expect transcript.has_place(Place { page_count: 3 })
  expect transcript.has_place(Place { cut_count: 1, page_count: 1 })
  expect not transcript.has_place(
    each(Place { page_count: 4 }, Place { cut_count: 1, page_count: 2 }, Place { cut_count: 2 })
  )
}

test "a page that was cut is discarded, even if the same bytes have taken its place" {
  var transcript = with_pages(["a", "b"])
  transcript.cut_back(1)
  transcript.add(blob("b"))
  transcript.rewind(Place { page_count: 2 })
  expect transcript.take_notice() == :discard(2, 2)
  expect transcript.take_notice() == :page(2, blob("b"))
}

type Visit = step(Step) | go_back(u8)

// No two pages are alike here, so a page of a copy stands just if the book still has it.
test "a caller can go back to any copy that it has had, and loses just the pages that were cut" (
  visits: List<Visit>,
) {
  var transcript = Transcript(), written = List<Text>(), received = List<Text>()
  var saved: List<(Place, List<Text>)> = [(Place {}, [])]
  for index, visit in visits {
    match visit {
      :step(:add(_)) => {
        transcript.add(blob("{index}"))
        written.push("{index}")
      }
      :step(:cut(n)) => {
        written.truncate(n % (written.size + 1))
        transcript.cut_back(written.size)
      }
      :step(:tell) => if transcript.take_notice() is some(notice) {
        obey(edit received, notice)
        saved.push((transcript.callers_place(), received))
      }
      :go_back(n) => {
        (place, pages) = saved[n % saved.size]
        transcript.rewind(place)
        received = pages
      }
    }
  }

  for (place, pages) in saved {
    standing = pages.count(page => written.has(page))
    transcript.rewind(place)
    if standing < pages.size {
      expect transcript.take_notice() == :discard(standing + 1, pages.size)
    }

    for index in standing..written.size {
      expect transcript.take_notice() == :page(index + 1, blob(written[index]))
    }

    expect transcript.take_notice() is none
  }
}
