// The word with which a caller comes back to a kept answer. It holds all that the relay needs, so
// nothing has to be stored for each one that's given out.
import clock { random_id }
import ./transcript { Place }

// Names a kept answer. It's random, so that it never names another, even after a restart.
pub data AnswerKey { high: Size, low: Size }

pub data Bookmark { key: AnswerKey, place: Place = Place {} }

pub fn new_key() -> AnswerKey {
  AnswerKey { high: random_id(1 << 56), low: random_id(1 << 56) }
}

// The key comes last, so that a word which was saved in part names nothing.
pub fn Bookmark.word(self) -> Text {
  claim 1 <= result.size <= 100 and every c in result.bytes { c == '.' or '0' <= c <= '9' }

  "{@place.page_count}.{@place.cut_count}.{@key.high}.{@key.low}"
}

pub fn parse(word: Str) -> Bookmark? {
  claim if result is some(bookmark) { bookmark.word() == word }

  [pages, cuts, high, low] = word.split('.').list() else return none
  bookmark = Bookmark {
    key: AnswerKey { high: try parse_size(high), low: try parse_size(low) },
    place: Place { cut_count: try parse_size(cuts), page_count: try parse_size(pages) },
  }

  if bookmark.word() == word { bookmark } else { none }
}

// Every bookmark that the relay writes can be read.
pub proof fn word_reads_back(bookmark: Bookmark) {
  claim parse(bookmark.word()) == bookmark

  a = signed_decimal(bookmark.place.page_count)
  b = signed_decimal(bookmark.place.cut_count)
  c = signed_decimal(bookmark.key.high)
  d = signed_decimal(bookmark.key.low)
  int_reads_back(bookmark.place.page_count, 0)
  int_reads_back(bookmark.place.cut_count, 0)
  int_reads_back(bookmark.key.high, 0)
  int_reads_back(bookmark.key.low, 0)
  prove every digit in a + b + c + d { '0' <= digit <= '9' }
  parts_join(a, '.', b)
  parts_join(a + ['.'] + b, '.', c)
  parts_join(a + ['.'] + b + ['.'] + c, '.', d)
  prove bookmark.word().bytes.parts('.') == [a, b, c, d]
}

fn parse_size(digits: Str) -> Size? { Size.of(try digits.parse_digits(10)) }

test "a bookmark's word reads back, and doesn't if it's cut short or added to" (
  bookmark: Bookmark,
) {
  word = bookmark.word()
  expect parse(word) == bookmark
  for size in 0..word.size { expect parse(word[..size])?.key != bookmark.key }
  for other in ["{word}0", "0{word}", "{word}.0", "+{word}"] {
    expect parse(other)?.key != bookmark.key
  }
}

expect parse(each("nonsense", "...", "1.2.3", "1.2.3.-4", "1.2.3.99999999999999999999")) is none
