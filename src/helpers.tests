import ./blob { Blob }
import ./transcript { Notice }

pub fn blob(text: Str) -> Blob { Frozen.of(copy text.bytes) }

// Does what PROTOCOL.md tells a caller to do with a notice, and checks that it makes sense.
pub fn obey(edit pages: List<Text>, notice: Notice) {
  match notice {
    :page(number, bytes) => {
      expect number == pages.size + 1
      pages.push(bytes.value.utf8_lossy())
    }
    :discard(first, last) => {
      expect 1 <= first <= last and last == pages.size
      pages.truncate(first - 1)
    }
    :done(page_count) => { expect page_count == pages.size }
    :failed(_) => {}
  }
}
