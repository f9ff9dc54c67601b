// A scene runs the real main on a simulated network and clock, and plays its callers and workers.
// This file starts the relay for them, and tests its settings, its shutdown and its log. The other
// scenes are in scenes/, by subject.
import server/scenarios { checkpoint, run_command, send_sigterm, start, wait }
import ./scenes/support/bookmarks { forget, keep }
import ./scenes/support/clients {
  add_worker, ask, begin_answer, caller_token, other_token, receive, send, send_last, tell,
  worker_port, worker_token,
}

const relay_settings: List<Text> = [
  "CALLER_TOKENS=press:{caller_token},school:{other_token}",
  "WORKER_TOKENS=layout:{worker_token}",
  "--callers=127.0.0.1:8090",
  "--workers=127.0.0.1:{worker_port}",
]

pub fn with_relay(scenario: fn()) { scenarios.run(main, settings: relay_settings, scenario) }

// For a long scene, whose workers would otherwise have to keep saying that they're alive.
pub fn with_patient_relay(scenario: fn()) {
  scenarios.run(main, settings: relay_settings + ["--silence=1h"], scenario)
}

pub fn with_brief_keep(scenario: fn()) {
  scenarios.run(main, settings: relay_settings + ["--keep=3s"], scenario)
}

test "--silence sets how long a worker may be silent, and can't be 0" with scenarios {
  with_relay(() => {
    addresses = "--callers=127.0.0.1:8090 --workers=127.0.0.1:{worker_port}"
    start("{addresses} --silence=2m".words().map(word => copy word))
    _ = add_worker("a")
    wait(118s)
    expect receive("a") == ""
    wait(2s)
    expect send_last("a", "") == "failed timed-out\n"
    send_sigterm()
    expect run_command("{addresses} --silence=0s").exit_code == 2
  })
}

test "--keep has to be more than 0" with scenarios {
  with_relay(() => {
    send_sigterm()
    addresses = "--callers=127.0.0.1:8090 --workers=127.0.0.1:{worker_port}"
    expect run_command("{addresses} --keep={each("0s", "-1s")}").exit_code == 2
  })
}

test "a second token of the same owner can rejoin and forget" with scenarios {
  settings = ["CALLER_TOKENS=press:{caller_token},press:{other_token}"] + relay_settings[1..]
  scenarios.run(main, settings: settings, () => {
    mark = keep("caller")
    expect send("second", "hello {other_token}\nrejoin {mark}\n") == "welcome\nkept {mark}\n"
    forget(mark, other_token)
    expect add_worker("a") == ""
  })
}

test "a shutdown tells both sides, and doesn't wait for the answer" with scenarios {
  with_relay(() => {
    begin_answer("page 1 1 1\na")
    since = checkpoint()
    send_sigterm()
    expect since.exit_codes() == [0]
    expect checkpoint().at - since.at < 3000
    expect send_last("caller", "") == "failed shutting-down\n"
    expect send_last("a", "").ends_with("failed shutting-down\n")
  })
}

test "the log tells of failovers, and has no token, question, page or point" with scenarios {
  with_relay(() => {
    since = checkpoint()
    _ = send_last("stranger", "hello private-guess\n")
    ask("caller", "private-input")
    _ = add_worker("a")
    tell("a", "page 1 1 9\nprivate-apoint 1 1 9\nprivate-Ppage 1 2 9\nprivate-b")
    _ = send_last("a", "private-nonsense\n")
    _ = add_worker("b")
    _ = send("b", "page 1 2 9\nprivate-Bready book v1\n")
    tell("b", "page 2 1 9\nprivate-apage 2 2 9\nprivate-B")
    expect since.was_logged("lost worker") and since.was_logged("discarded")
    for text in ["private", caller_token, worker_token] {
      expect since.places_reached(text).is_empty()
    }
  })
}
