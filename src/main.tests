// These tests run the real main on a simulated network, disk and clock.
import tasks
import server/scenarios { checkpoint, power_loss, send_sigterm, start, wait, write_bytes }
import ./samples

with scenarios

fn token_of(person: Str) -> Text { "{person}-0123456789abcdef" }

fn with_server(scenario: fn()) {
  tokens = ["ann", "bob", "cy", "Ann"].map(person => "{person}:{token_of(person)}").join(",")
  scenarios.run(
    main,
    settings: ["--listen", "127.0.0.1:8090", "--site", "site.json", "TOKENS={tokens}"],
    files: [("site.json", samples.site_file)],
    scenario,
  )
}

// Sends a line on the named connection, which stays open, and returns what comes back.
fn send(connection: Str, line: Str) -> Text {
  write_bytes(connection, "{line}\n", 10s).bytes().utf8_lossy().trim_end()
}

// Opens a new connection, which is named after the person.
fn sign_in(person: Str) {
  expect write_bytes(person, "", 10s).bytes().starts_with("HELLO")
  expect send(person, "LOGIN {token_of(person)}").starts_with("OK signed in as ")
}

fn sign_in_again(person: Str) {
  scenarios.close(person)
  sign_in(person)
}

test "nothing runs without a known token" {
  with_server(() => {
    (first_line, goodbye) = each(
      ("PLAN Test", "BYE the first line has to be LOGIN and your token"),
      ("LOGIN {token_of("eve")}", "BYE that token isn't known"),
    )
    reply = write_bytes("eve", "{first_line}\nLOGIN {token_of("ann")}\nPLAN Test\n", 10s)
    expect reply.bytes().ends_with("\n{goodbye}\n") and reply.is_closed()

    sign_in("ann")
    expect send("ann", "PLAN Test") == "OK plan 1"
  })
}

test "a console outlasts a typing mistake and a long silence, until QUIT" {
  with_server(() => {
    sign_in("ann")
    expect send("ann", "PALN Test").starts_with("ERR unknown ")
    wait(2h, jumps: 4)
    expect send("ann", "\r\nPLAN Test\r") == "OK plan 1"
    expect write_bytes("ann", "quit\n", 10s).is_closed()
  })
}

test "plans are numbered in turn, even after a power failure" {
  with_server(() => {
    sign_in("ann")
    expect send("ann", "PLAN Service UPS A") == "OK plan 1"
    power_loss()
    start([])
    sign_in_again("ann")
    expect send("ann", "plan Service UPS B") == "OK plan 2"
  })
}

test "plans that are made at once get different numbers" {
  with_server(() => {
    for person in ["ann", "bob"] { sign_in(person) }
    replies = simulate(only: [], () => tasks.map(["ann", "bob"], name => send(name, "PLAN Test")))
    expect replies.sorted() == ["OK plan 1", "OK plan 2"]
  })
}

test "a line that's too long closes the connection" {
  with_server(() => {
    sign_in("ann")
    expect send("ann", "PLAN {"x".repeat(1_020)}") == "BYE that line is too long"
  })
}

test "a shutdown doesn't wait for an idle console" {
  with_server(() => {
    sign_in("ann")
    since = checkpoint()
    send_sigterm()
    expect since.exit_codes() == [0]
    elapsed_ms = checkpoint().at - since.at
    expect elapsed_ms < 1000
  })
}
