// Fails over at the largest sizes that the relay allows, and with many answers at once. It also
// goes past those limits.
import tasks
import ./support/answers { fail_over, overrun }
import ./support/books { Book, max_body_size }
import ./support/relay { with_relay }

fn main() {
  with_relay(ports => {
    fail_over(ports, Book { kind: "largest", page_count: 32, body_size: max_body_size })
    fail_over(ports, Book { kind: "longest", page_count: 1_000_000, body_size: 16 })
    overrun(
      ports,
      Book { kind: "large", page_count: 33, body_size: max_body_size },
      "too-large",
      33,
    )
    overrun(
      ports,
      Book { kind: "long", page_count: 1_000_001, body_size: 16 },
      "too-large",
      1_000_001,
    )
    _ = tasks.map_index(200, n => {
      fail_over(ports, Book { kind: "crowd{n}", page_count: 100, body_size: 10_000 })
    })
  })
}
