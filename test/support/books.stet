// The books that the scripts ask for. Each page is made from its number, so any of them can be
// checked.

pub const max_body_size = 64 << 20

// Its pages, its restart point and any input all have the same size.
pub data Book { kind: Text, page_count: Int, body_size: Size, has_input: Bool = true }

pub fn Book.input(self) -> List<u8> {
  if @has_input { @body(0) } else { [] }
}

pub fn Book.body(self, number: Int) -> List<u8> {
  var bytes = List.filled(@body_size - 8, u8.wrap(number))
  bytes.put_be64(u64(number))
  bytes
}

// Two million bytes. The scripts fill the memory with these.
pub const booklet = Book { kind: "booklet", page_count: 20, body_size: 100_000, has_input: false }

// A question of 1 MiB, of a kind that no worker is expected to have.
pub const typo = Book { kind: "typo", page_count: 0, body_size: 1 << 20 }
