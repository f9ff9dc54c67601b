// relay --callers HOST:PORT --workers HOST:PORT [--silence 30s] [--keep 10m]
//
// Streams an answer's pages from a worker to a caller, and has another worker finish the answer if
// the first one dies. PROTOCOL.md says what callers and workers send.

import cli
import net
import tasks
import server/config
import server/listener
import ./caller
import ./relay { Quotas, Relay, Shared }
import ./room
import ./session
import ./worker

// Only a job that already has a worker gets one without standing in line.
claim never uses Relay.assign except [Relay.dispatch, Relay.settle_difference]

// A job is only forgotten in these ways, and each has a claim that says when.
claim never uses Relay.remove_job except [
  Relay.leave,
  Relay.forget,
  Relay.forget_expired,
  Relay.forget_spare,
  Relay.make_place,
]

claim never uses Relay.make_place except [Relay.ask]
claim never uses Relay.forget_spare except [room.forget_while_crowded, room.trim]
claim never uses Relay.note_ending_sent except [caller.stream_kept]
claim never uses Relay.rejoin except [caller.serve]
claim never uses Relay.forget except [caller.serve]

// While memory is low, the listener only gives a client 2 s to read a larger send than this. So no
// client's time depends on how much the relay holds.
claim before listener.Connection.send(_, bytes) { bytes.size <= 64 << 10 }

data Options is cli.Cli {
  callers: net.Address,     // where callers connect, with a token from CALLER_TOKENS
  workers: net.Address,     // where workers connect, with a token from WORKER_TOKENS
  silence: Duration = 30s,  // how long a worker may send nothing before it counts as dead
  keep: Duration = 10m,     // how long a kept answer may have no connection before it's forgotten
}

fn main() {
  options = cli.read<Options>("relay")
  if options.silence <= 0s { fail cli.invalid("relay", "--silence has to be more than 0") }
  if options.keep <= 0s { fail cli.invalid("relay", "--keep has to be more than 0") }
  caller_tokens = config.tokens_from_env("CALLER_TOKENS")
  worker_tokens = config.tokens_from_env("WORKER_TOKENS")
  quotas = Quotas { ..room.quotas(), keep_time: options.keep }

  // Each side has a listener of its own, so that waiting callers can't keep the workers out.
  with Shared = relay.new(quotas), room.Demand = room.Tally() {
    _ = tasks.all(
      () => serve_workers(options.workers, worker_tokens, options.silence),
      () => serve_callers(options.callers, caller_tokens),
    )
  }
}

fn serve_workers(address: net.Address, tokens: config.Tokens, silence: Duration) {
  has_listened = listener.serve(
    address.host,
    address.port,
    listener.Options { ..session.options, idle_timeout: silence, write_timeout: silence },
    port => Console.line("listening for workers on {address.line_with_port(port)}"),
    connection => worker.handle_connection(edit connection, tokens),
    session.send_goodbye,
    background: relay.tick_regularly,
  )
  if not has_listened { tasks.quit(1) }
}

fn serve_callers(address: net.Address, tokens: config.Tokens) {
  has_listened = listener.serve(
    address.host,
    address.port,
    session.options,
    port => Console.line("listening for callers on {address.line_with_port(port)}"),
    connection => caller.handle_connection(edit connection, tokens),
    session.send_goodbye,
  )
  if not has_listened { tasks.quit(1) }
}
