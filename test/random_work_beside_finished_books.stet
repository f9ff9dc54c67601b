// Finished books must never cost any work. Each round fills a small relay with them, and draws a
// load that would fit if they weren't there.
import random { Rng }
import ./support/bookmarks { keep_unread }
import ./support/books { Book, booklet }
import ./support/relay { Ports, patient, with_relay }
import ./support/workloads {
  BodyKind, Rush, cut_back, interleave, lay_out_while_reading, rush, shelve, stall_workers,
}

const memory_mib = 128

type Load = rush | stall | early_pages | interleaved | discard

fn main() {
  for load in Load.all {
    for seed in 0..3 {
      Log.line("drawing {load.name} with seed {seed}")
      var rng = random.new(u64(seed))
      with_relay(memory_mib: memory_mib, silence: patient, ports => run(ports, load, edit rng))
    }
  }
}

fn run(ports: Ports, load: Load, edit rng: Rng) {
  _ = shelve(ports, 60)
  match load {
    :rush => {
      // With these, leaving the finished books just a quarter of the memory isn't enough.
      for _ in 0..12 { _ = keep_unread(ports, booklet) }
      for kind in BodyKind.all {
        body_size = rng.between(50_000, 64_000) << (2 * rng.below(3))
        count = min((24 << 20) / body_size, 450)
        rush(ports, Rush { kind, count, body_size, pieces: 2, gap: 1.5s }, 8s)
        _ = shelve(ports, 20)
      }
    }
    :stall => {
      for _ in 0..rng.between(6, 12) { _ = keep_unread(ports, booklet) }
      page_size = rng.between(8, 4000)
      stall_workers(ports, 900, page_size, rng.below(2) * rng.below(page_size))
    }
    :early_pages => {
      step = rng.between(1000, 300_000)
      page_count = rng.between(10 << 20, 14 << 20) / step
      book = Book { kind: "eager", page_count, body_size: rng.between(step, 2 * step) }
      lay_out_while_reading(ports, book, step)
      lay_out_while_reading(ports, book, step, rng.below(page_count * step))
    }
    :interleaved => {
      stride = rng.between(12, 30)
      body_size = rng.between(700, 7000)
      page_count = stride * rng.between(5, 20)
      book = Book { kind: "book", page_count, body_size, has_input: false }
      count = (120 << 20) / (page_count * body_size)
      _ = interleave(ports, book, count, stride, rng.between(12 << 20, 14 << 20))
    }
    :discard => {
      body_size = 8 << rng.below(6)
      page_count = (rng.between(20, 50) << 20) / (body_size + 64)
      book = Book { kind: "cut", page_count, body_size, has_input: false }
      cut_back(ports, book, rng.below(page_count / 4))
    }
  }
}
