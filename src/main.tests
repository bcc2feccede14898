// A scene runs the real main on a simulated network, disk and clock. Those here are about
// connections and starting the server, and scenes/ has a file for each other subject.
//
// What's inside `simulate` runs many times, each with a different fault: a crash, a power loss, a
// full disk or a failed sync, at each write and sync in turn.
import tasks
import server/scenarios { checkpoint, power_loss, send_sigterm, start, wait, write_bytes }
import ./samples
import ./scenes/helpers { people, reconnect, send, sign_in, token_of }

with scenarios

pub fn with_server(scenario: fn()) {
  tokens = (people + ["Ann"]).map(person => "{person}:{token_of(person)}").join(",")
  scenarios.run(
    main,
    settings: ["--listen", "127.0.0.1:8090", "--site", "site.json", "TOKENS={tokens}"],
    files: [("site.json", samples.site_file)],
    scenario,
  )
}

test "nothing runs without a known token" {
  with_server(() => {
    (first_line, goodbye) = each(
      ("PLAN Test", "BYE the first line has to be LOGIN and your token"),
      ("LOGIN {token_of("eve")}", "BYE that token isn't known"),
    )
    reply = write_bytes("eve", "{first_line}\nLOGIN {token_of("ann")}\nPLAN Test\n", 10s)
    expect reply.bytes().ends_with("\n{goodbye}\n") and reply.is_closed()

    sign_in("ann")
    expect send("ann", "PLAN Test") == "OK plan 1"
  })
}

test "a console outlasts a typing mistake and a long silence, until QUIT" {
  with_server(() => {
    sign_in("ann")
    expect send("ann", "PALN Test").starts_with("ERR unknown ")
    wait(2h, jumps: 4)
    expect send("ann", "\r\nPLAN Test\r") == "OK plan 1"
    expect write_bytes("ann", "quit\n", 10s).is_closed()
  })
}

test "a console doesn't time out partway through a line" {
  with_server(() => {
    sign_in("ann")
    _ = write_bytes("ann", "PLAN Te", 1s)
    wait(2h, jumps: 4)
    expect send("ann", "st") == "OK plan 1"
  })
}

test "plans are numbered in turn, even after a power failure" {
  with_server(() => {
    sign_in("ann")
    expect send("ann", "PLAN Service UPS A") == "OK plan 1"
    power_loss()
    start([])
    reconnect("ann", "ann")
    expect send("ann", "plan Service UPS B") == "OK plan 2"
  })
}

test "plans that are made at once get different numbers" {
  with_server(() => {
    for person in ["ann", "bob"] { sign_in(person) }
    replies = simulate(only: [], () => tasks.map(["ann", "bob"], name => send(name, "PLAN Test")))
    expect replies.sorted() == ["OK plan 1", "OK plan 2"]
  })
}

test "a title is limited in bytes, and the longest line doesn't close the connection" {
  with_server(() => {
    sign_in("ann")
    refusal = "ERR title a title is 1 to 200 bytes of printable text"
    for index, title in ["x".repeat(200), "é".repeat(100)] {
      expect send("ann", "PLAN {title}") == "OK plan {index + 1}"
      expect send("ann", "PLAN {title}x") == refusal
    }

    expect send("ann", "PLAN {"x".repeat(1_019)}") == refusal
    expect send("ann", "PLAN Test") == "OK plan 3"
  })
}

test "a line that's too long closes the connection" {
  with_server(() => {
    sign_in("ann")
    expect send("ann", "PLAN {"x".repeat(1_020)}") == "BYE that line is too long"
  })
}

test "a shutdown doesn't wait for an idle console" {
  with_server(() => {
    sign_in("ann")
    since = checkpoint()
    send_sigterm()
    expect since.exit_codes() == [0]
    elapsed_ms = checkpoint().at - since.at
    expect elapsed_ms < 1000
  })
}

test "a server that can't have its data says why, and doesn't listen" {
  with_server(() => {
    (arguments, exit_code, complaint) =
      each(("--data data", 3, "another process"), ("DATA_THERE=1 --data empty", 2, "DATA_THERE"))
    result = scenarios.run_command("{arguments} --listen 127.0.0.1:8091 --site site.json")
    expect result.exit_code == exit_code and result.stderr.contains(complaint)
    expect not result.stdout.contains("listening")
  })
}
