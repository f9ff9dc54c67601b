// Starts and stops the built relay.
import exec
import net
import settings

pub const caller_token = "caller-token-0123456789"
pub const other_token = "other-token-0123456789"
pub const worker_token = "worker-token-0123456789"

// A --silence with which workers needn't say that they're alive, however long a load takes.
pub const patient = 10m

pub data Ports { callers: net.Port, workers: net.Port }

// Runs a fresh relay for as long as `use` takes.
pub fn with_relay<E>(memory_mib: Int? = none, silence: Duration = 30s, use: fn(Ports) fails E) {
  port = settings.port("PORT") else panic("PORT isn't set")
  ports = Ports { callers: port, workers: port + 1 }
  program = Env.get("PROGRAM") else panic("PROGRAM isn't set")
  command = exec.any_program(program, [
    "--callers",
    "127.0.0.1:{ports.callers}",
    "--workers",
    "127.0.0.1:{ports.workers}",
    "--silence",
    "{silence}",
  ])
  var env: List<exec.Variable> = [
    exec.Variable { name: "CALLER_TOKENS", value: "press:{caller_token},school:{other_token}" },
    exec.Variable { name: "WORKER_TOKENS", value: "layout:{worker_token}" },
  ]
  if memory_mib is some(mib) {
    env.push(exec.Variable { name: "STET_MEMORY", value: "{mib}M" })
  }

  start = exec.Start { output: :pipe, error: :inherit, env }

  :started(relay) = exec.start(command, start) else panic("the relay didn't start")
  output = Exec.stream(relay, :output) else panic("the relay has no output")
  var printed = ""
  while printed.count("listening") < 2 {
    printed.add((output.next() else panic("the relay didn't start")).utf8_lossy())
  }

  use(ports)
  if exec.stop(relay, :term, 10s) is not :exited(0) { panic("the relay didn't stop cleanly") }
}
