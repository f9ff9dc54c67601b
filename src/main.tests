// These tests run the real main on a simulated network and clock, and play its callers and workers.
import server/scenarios { connect_to, write_bytes }

const caller_token = "caller-token-0123456789"
const worker_token = "worker-token-0123456789"
const worker_port = 9000

fn with_relay(scenario: fn()) {
  scenarios.run(
    main,
    settings: [
      "CALLER_TOKENS=press:{caller_token}",
      "WORKER_TOKENS=layout:{worker_token}",
      "--callers=127.0.0.1:8090",
      "--workers=127.0.0.1:{worker_port}",
    ],
    scenario,
  )
}

// Sends text on the named connection, which stays open, and returns what arrives within a second.
fn send(connection: Str, text: Str) -> Text {
  write_bytes(connection, text, 1s).bytes().utf8_lossy()
}

// Sends text, and expects the relay to close the connection. Returns what it said first.
fn send_last(connection: Str, text: Str) -> Text {
  reply = write_bytes(connection, text, 1s)
  expect reply.is_closed()
  reply.bytes().utf8_lossy()
}

test "callers and workers sign in on their own ports" with scenarios {
  with_relay(() => {
    expect send("caller", "hello {caller_token}\n") == "welcome\n"
    connect_to("worker", worker_port)
    expect send("worker", "hello {worker_token}\n") == "welcome\n"
  })
}

test "one side's token is no good on the other's port" with scenarios {
  with_relay(() => {
    expect send_last("caller", "hello {worker_token}\n") == "failed bad-token\n"
    connect_to("worker", worker_port)
    expect send_last("worker", "hello {caller_token}\n") == "failed bad-token\n"
  })
}

test "a connection has to begin by signing in" with scenarios {
  with_relay(() => {
    expect send_last("rude", "ask book 0\n") == "failed bad-message\n"
    expect send_last("wordy", "hello {"x".repeat(2000)}\n") == "failed too-large\n"
  })
}
