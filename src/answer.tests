import ./helpers { blob }

// Returns an answer whose first worker has sent these pages, and a point after some of them.
fn begun(pages: [Str], points: [Int] = []) -> Answer {
  var answer = Answer()
  _ = answer.begin_run("v1")
  for index, page in pages {
    number = index + 1
    expect answer.offer_page(number, blob(page)) == :accepted
    if points.has(number) {
      expect answer.offer_point(number, blob("at {number}")) == :accepted
    }
  }

  answer
}

test "a second worker adds nothing until it has repeated every page" {
  var answer = begun(["a", "b"])
  _ = answer.begin_run("v1")
  expect answer.offer_page(3, blob("c")) == :out_of_order
  expect answer.offer_page(1, blob("a")) == :accepted
  expect answer.offer_page(2, blob("b")) == :accepted
  expect answer.transcript.page_count() == 2
  expect answer.offer_page(3, blob("c")) == :accepted
  expect answer.transcript.page_count() == 3
}

test "a repeated page differs by one byte, or by its length" {
  var answer = begun(["abc"])
  _ = answer.begin_run("v1")
  expect answer.offer_page(1, blob(each("abd", "Abc", "ab", "abc\0", ""))) == :differs
  expect answer.transcript.matches(1, blob("abc"))
}

test "a worker that ends early differs, until the rest is discarded" {
  var answer = begun(["a", "b"])
  _ = answer.begin_run("v1")
  expect answer.offer_page(1, blob("a")) == :accepted
  expect answer.offer_end(2) == :out_of_order
  expect answer.offer_end(1) == :differs
  expect answer.discard_unmatched()
  expect answer.offer_end(1) == :accepted
  expect answer.transcript.page_count() == 1
}

test "a worker gets the latest point that leaves a page to repeat" {
  var answer = begun(["a", "b", "c", "d"], points: [1, 2, 4])
  point = answer.begin_run("v1") else panic("no point")
  expect point.after == 2 and point.format == "v1" and point.state == blob("at 2")
}

test "a point isn't given to a worker with another format" {
  var answer = begun(["a", "b"], points: [1])
  expect answer.begin_run("v2") is none
}

test "distrust falls back through the three latest points, and then to the start" {
  var answer = begun(["a", "b", "c", "d", "e"], points: [1, 2, 3, 4])
  for after in [4, 3, 2] {
    expect answer.begin_run("v1")?.after == after
    answer.distrust_point()
  }

  expect answer.begin_run("v1") is none
}

test "a worker that's still repeating leaves no point behind" {
  var answer = begun(["a", "b", "c"], points: [1])
  _ = answer.begin_run("v1")
  expect answer.offer_page(2, blob("b")) == :accepted
  expect answer.offer_point(2, blob("unchecked")) == :accepted
  expect answer.begin_run("v1")?.after == 1
}

test "a point has to follow the page that its worker has just sent" {
  var answer = begun(["a", "b"])
  expect answer.offer_point(each(0, 1, 3), blob("")) == :out_of_order
}

test "a discard has to leave a page of overlap, and takes the later points with it" {
  var answer = begun(["a", "b", "c"], points: [1, 3])
  _ = answer.begin_run("v1")
  expect not answer.discard_unmatched()
  expect answer.offer_page(2, blob("b")) == :accepted
  expect answer.discard_unmatched()
  expect answer.offer_page(3, blob("C")) == :accepted
  expect answer.offer_page(4, blob("D")) == :accepted
  expect answer.begin_run("v1")?.after == 1
}
