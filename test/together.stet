// Runs the built relay with its memory full of finished books, and many bodies arriving at once.
import ./harness { with_memory }
import ./loads { BodyKind, Rush, shelve }

fn main() {
  ports = harness.read_ports()
  for kind in BodyKind.all {
    with_memory(ports, 128, () => {
      _ = shelve(ports, 60)
      loads.rush(ports, Rush { kind, count: 200, body_size: 60_000, pieces: 2, gap: 2s }, 10s)
    })

    with_memory(ports, 512, () => {
      _ = shelve(ports, 220)
      loads.rush(ports, loads.twenty_large(kind), 30s)
    })
  }
}
