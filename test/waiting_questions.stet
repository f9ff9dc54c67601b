// Fills the quarter of the memory that questions may have while they wait for a worker.
import tasks
import ./support/books { Book, typo }
import ./support/clients { Client, ready_worker, sign_in, start_worker }
import ./support/relay { Ports, caller_token, other_token, with_relay }

fn main() {
  with_relay(memory_mib: 512, answer_beside_a_full_backlog)
  with_relay(memory_mib: 512, make_room_in_a_full_backlog)
}

// Questions for a kind that nobody answers don't get in the way of someone else's answer.
fn answer_beside_a_full_backlog(ports: Ports) {
  var waiting = fill_backlog(ports)
  ask_typo(ports, 129).expect_refusal()

  book = Book { kind: "book", page_count: 900, body_size: 100_000 }
  var worker = ready_worker(ports, "book")
  worker.expect_silence(500ms)
  var caller = sign_in(ports.callers, other_token)
  caller.send(concat(["ask book {typo.body_size}\n", typo.body(0)]))
  worker.expect_message("start 1 {typo.body_size}", typo.body(0))
  worker.send_pages(book, 1, book.page_count)
  worker.send("end 1 {book.page_count}\n")
  caller.expect_pages(book)
  for edit client in waiting { client.expect_silence(1ms) }
}

// A question's share comes back when it's canceled, and when it's begun.
fn make_room_in_a_full_backlog(ports: Ports) {
  var waiting = fill_backlog(ports)
  _ = waiting.pop()
  _ = tasks.sleep(500ms)
  waiting.push(ask_typo(ports, 128))
  waiting[127].expect_silence(500ms)
  ask_typo(ports, 129).expect_refusal()

  var worker = start_worker(ports, "typo", typo.body(1))
  waiting.push(ask_typo(ports, 130))
  waiting[128].expect_silence(500ms)
  ask_typo(ports, 131).expect_refusal()
  for edit client in waiting { client.expect_silence(1ms) }
}

// Leaves 128 MiB of questions waiting. Nothing says when the relay has taken one on, so this waits
// after the two whose place in line matters.
fn fill_backlog(ports: Ports) -> List<Client> {
  var waiting = List<Client>()
  for number in 1..=128 {
    var client = ask_typo(ports, number)
    client.expect_silence(if number is 1 | 128 { 500ms } else { 1ms })
    waiting.push(client)
  }

  waiting
}

fn ask_typo(ports: Ports, number: Int) -> Client {
  var client = sign_in(ports.callers, caller_token)
  client.send(concat(["ask typo {typo.body_size}\n", typo.body(number)]))
  client
}
