// Runs the built relay with workers that send messages before they have read all of an order.
import tasks
import ./support/books { Book, max_body_size }
import ./support/clients { Client, ready_worker, sign_in }
import ./support/relay { Ports, caller_token, with_relay }
import ./support/workloads { lay_out_while_reading }

fn main() {
  with_relay(ports => {
    for (page_count, body_size) in [(128, 64 << 10), (1024, 32 << 10), (1024, 128 << 10)] {
      lay_out_while_reading(ports, Book { kind: "eager", page_count, body_size }, 64 << 10)
    }
  })

  with_relay(silence: 2s, ports => {
    talk_without_reading(ports)
    read_slowly_partway_through_a_page(ports)
  })
}

// Returns a caller, and a worker that has read just the line of its large order.
fn begin_large_order(ports: Ports) -> (Client, Client) {
  var caller = sign_in(ports.callers, caller_token)
  caller.send(concat(["ask book {max_body_size}\n", List.filled(max_body_size, u8(0))]))
  var worker = ready_worker(ports, "book")
  worker.expect_message("start 1 {max_body_size}")
  (caller, worker)
}

fn talk_without_reading(ports: Ports) {
  var (caller, worker) = begin_large_order(ports)
  for _ in 0..100 {
    _ = tasks.sleep(100ms)
    worker.send("alive\n") catch :aborted { return caller.expect_silence(1ms) }
  }

  panic("a worker that read nothing was left connected")
}

// That takes longer than --silence, but isn't silence.
fn read_slowly_partway_through_a_page(ports: Ports) {
  var (caller, worker) = begin_large_order(ports)
  worker.send("page 1 1 3\no")
  for _ in 0..32 {
    _ = tasks.sleep(100ms)
    _ = worker.connection.read_exact(max_body_size / 32)
  }

  worker.send("ne")
  caller.expect_message("page 1 3", "one")
}
