import ./helpers { blob, obey }

fn with_pages(pages: [Str]) -> Transcript {
  var transcript = Transcript()
  for page in pages { transcript.add(blob(page)) }
  transcript
}

test "a caller is told of each page in order, and then of the end" {
  var transcript = with_pages(["a", ""])
  expect transcript.take_notice() == :page(1, blob("a"))
  expect transcript.take_notice() == :page(2, blob(""))
  expect transcript.take_notice() is none
  transcript.end(:complete)
  expect transcript.take_notice() == :done(2)
}

test "a discard names only the pages that the caller has" {
  var transcript = with_pages(["a", "b", "c", "d"])
  for _ in 0..3 { _ = transcript.take_notice() }
  transcript.cut_back(1)
  transcript.add(blob("B"))
  expect transcript.take_notice() == :discard(2, 3)
  expect transcript.take_notice() == :page(2, blob("B"))
}

test "a caller that hasn't reached a cut never hears of it" {
  var transcript = with_pages(["a", "b"])
  _ = transcript.take_notice()
  transcript.cut_back(1)
  transcript.add(blob("B"))
  expect transcript.take_notice() == :page(2, blob("B"))
}

type Step = add(u8) | cut(u8) | tell

test "a caller ends with the transcript's pages, however far it lags" (steps: List<Step>) {
  var transcript = Transcript(), written = List<Text>(), received = List<Text>()
  for step in steps {
    match step {
      :add(n) => {
        transcript.add(blob("{n}"))
        written.push("{n}")
      }
      :cut(n) => {
        written.truncate(n % (written.size + 1))
        transcript.cut_back(written.size)
      }
      :tell => {
        had_notice = transcript.has_notice()
        notice = transcript.take_notice()
        expect had_notice == (notice is not none)
        if notice is some(told) { obey(edit received, told) }
      }
    }
  }

  while transcript.take_notice() is some(notice) { obey(edit received, notice) }
  expect received == written
  expect transcript.byte_count == written.sum(page => page.size)
}
