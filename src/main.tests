// A scene runs the real main on a simulated network, disk and clock. Those here are about
// connections and starting the server, and scenes/ has a file for each other subject.
//
// What's inside `simulate` runs many times, each with a different fault: a crash, a power loss, a
// full disk or a failed sync, at each write and sync in turn.
import tasks
import server/scenarios { checkpoint, power_loss, send_sigterm, start, wait, write_bytes }
import ./samples
import ./scenes/helpers { people, reconnect, send, sign_in, token_of }

with scenarios

pub fn with_server(scenario: fn()) {
  tokens = (people + ["Ann"]).map(person => "{person}:{token_of(person)}").join(",")
  scenarios.run(
    main,
    settings: ["--listen", "127.0.0.1:8090", "--site", "site.json", "TOKENS={tokens}"],
    files: [("site.json", samples.site_file)],
    scenario,
  )
}

test "nothing runs without a known token" {
  with_server(() => {
    (first_line, goodbye) = each(
      ("PLAN Test", "BYE the first line has to be LOGIN and your token"),
      ("LOGIN {token_of("eve")}", "BYE that token isn't known"),
    )
    reply = write_bytes("eve", "{first_line}\nLOGIN {token_of("ann")}\nPLAN Test\n", 10s)
    expect reply.bytes().ends_with("\n{goodbye}\n") and reply.is_closed()

    sign_in("ann")
    expect send("ann", "PLAN Test") == "OK plan 1"
  })
}

test "a console outlasts a typing mistake and a long silence, until QUIT" {
  with_server(() => {
    sign_in("ann")
    expect send("ann", "PALN Test").starts_with("ERR unknown ")
    wait(2h, jumps: 4)
    expect send("ann", "\r\nPLAN Test\r") == "OK plan 1"
    expect write_bytes("ann", "quit\n", 10s).is_closed()
  })
}

test "a console doesn't time out partway through a line" {
  with_server(() => {
    sign_in("ann")
    _ = write_bytes("ann", "PLAN Te", 1s)
    wait(2h, jumps: 4)
    expect send("ann", "st") == "OK plan 1"
  })
}

test "plans are numbered in turn, even after a power failure" {
  with_server(() => {
    sign_in("ann")
    expect send("ann", "PLAN Service UPS A") == "OK plan 1"
    power_loss()
    start([])
    reconnect("ann", "ann")
    expect send("ann", "plan Service UPS B") == "OK plan 2"
  })
}

test "plans that are made at once get different numbers" {
  with_server(() => {
    for person in ["ann", "bob"] { sign_in(person) }
    replies = simulate(only: [], () => tasks.map(["ann", "bob"], name => send(name, "PLAN Test")))
    expect replies.sorted() == ["OK plan 1", "OK plan 2"]
  })
}

test "a line that's too long closes the connection" {
  with_server(() => {
    sign_in("ann")
    expect send("ann", "PLAN {"x".repeat(1_020)}") == "BYE that line is too long"
  })
}

test "a shutdown doesn't wait for an idle console" {
  with_server(() => {
    sign_in("ann")
    since = checkpoint()
    send_sigterm()
    expect since.exit_codes() == [0]
    elapsed_ms = checkpoint().at - since.at
    expect elapsed_ms < 1000
  })
}
