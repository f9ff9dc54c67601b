// Runs the built relay with its memory full of finished books, and many bodies arriving at once.
import ./support/relay { patient, with_relay }
import ./support/workloads { BodyKind, Rush, rush, shelve, twenty_large }

fn main() {
  for kind in BodyKind.all {
    with_relay(memory_mib: 128, silence: patient, ports => {
      _ = shelve(ports, 60)
      rush(ports, Rush { kind, count: 200, body_size: 60_000, pieces: 2, gap: 2s }, 10s)
    })

    with_relay(memory_mib: 512, silence: patient, ports => {
      _ = shelve(ports, 220)
      rush(ports, twenty_large(kind), 30s)
    })
  }
}
