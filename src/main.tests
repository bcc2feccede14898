// These tests run the real main on a simulated network, disk and clock.
import tasks
import server/scenarios { checkpoint, power_loss, send_sigterm, start, write_bytes }

with scenarios

fn with_server(scenario: fn()) {
  scenarios.run(main, settings: ["--listen", "127.0.0.1:8090"], scenario)
}

// Sends a line on the named connection, which stays open, and returns what comes back.
fn send(connection: Str, line: Str) -> Text {
  write_bytes(connection, "{line}\n", 10s).bytes().utf8_lossy().trim_end()
}

test "plans are numbered in turn, even after a power failure" {
  with_server(() => {
    expect send("before", "PLAN Service UPS A") == "OK plan 1"
    power_loss()
    start([])
    expect send("after", "plan Service UPS B") == "OK plan 2"
  })
}

test "plans that are made at once get different numbers" {
  with_server(() => {
    replies = simulate(only: [], () => tasks.map_index(2, i => send("console-{i}", "PLAN Test")))
    expect replies.sorted() == ["OK plan 1", "OK plan 2"]
  })
}

test "a line that's too long closes the connection" {
  with_server(() => {
    expect send("ann", "PLAN {"x".repeat(1_020)}") == "BYE that line is too long"
  })
}

test "a shutdown doesn't wait for an idle console" {
  with_server(() => {
    expect send("ann", "PLAN Test") == "OK plan 1"
    since = checkpoint()
    send_sigterm()
    expect since.exit_codes() == [0]
    elapsed_ms = checkpoint().at - since.at
    expect elapsed_ms < 1000
  })
}
