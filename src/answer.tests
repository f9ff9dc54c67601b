import ./helpers { blob }

// Returns an answer whose first worker has sent these pages.
fn begun(pages: [Str]) -> Answer {
  var answer = Answer()
  answer.begin_run()
  for index, page in pages { expect answer.offer_page(index + 1, blob(page)) == :accepted }
  answer
}

test "a second worker adds nothing until it has repeated every page" {
  var answer = begun(["a", "b"])
  answer.begin_run()
  expect answer.offer_page(3, blob("c")) == :out_of_order
  expect answer.offer_page(1, blob("a")) == :accepted
  expect answer.offer_page(2, blob("b")) == :accepted
  expect answer.transcript.page_count == 2
  expect answer.offer_page(3, blob("c")) == :accepted
  expect answer.transcript.page_count == 3
}

test "a repeated page differs by one byte, or by its length" {
  var answer = begun(["abc"])
  answer.begin_run()
  expect answer.offer_page(1, blob(each("abd", "Abc", "ab", "abc\0", ""))) == :differs
  expect answer.transcript.matches(1, blob("abc"))
}

test "a worker that ends early differs, until the rest is discarded" {
  var answer = begun(["a", "b"])
  answer.begin_run()
  expect answer.offer_page(1, blob("a")) == :accepted
  expect answer.offer_end(2) == :out_of_order
  expect answer.offer_end(1) == :differs
  answer.discard_unmatched()
  expect answer.offer_end(1) == :accepted
  expect answer.transcript.page_count == 1
}
