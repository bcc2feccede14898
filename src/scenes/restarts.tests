// Every start on existing data counts as an unexpected change.
import server/scenarios { kill, send_sigterm, set_disk_fault, start, write_file }
import /src/main { with_server }
import /src/samples
import ./helpers {
  approve_at, ask_afresh, is_go_ahead, read_back_a, read_back_first_step, restart, send,
  service_plan, start_rival_plans, stop_alert, token_of, unconfirmed, verdict,
}

with scenarios

test "a restart with an edited site withdraws the go-ahead, and the new loads count" {
  with_server(() => {
    read_back_first_step(service_plan)
    kill()
    write_file("site.json", samples.site_file.replace("24000", "30001"))
    start([])
    scenarios.close("ann")
    expect send("ann", "LOGIN {token_of("ann")}").ends_with(stop_alert)
    expect verdict("ann", "DONE 1 1").starts_with("ERR suspended ")
    expect verdict("ann", "CHECK 1") == "OK UNSAFE at 1 step"
  })
}

test "a trip that a restart has forgotten still stops the plan" {
  with_server(() => {
    start_rival_plans()
    set_disk_fault(:full)
    expect verdict("bob", "REPORT PHOTOS-B OPEN").starts_with("ERR unsaved ")
    set_disk_fault(:ok)
    start([])

    scenarios.close("ann")
    greeting = send("ann", "LOGIN {token_of("ann")}")
    expect verdict("ann", read_back_a).starts_with("ERR suspended ")
    expect greeting.ends_with(stop_alert)
    expect not send("ann", "STATUS").contains("UNCONFIRMED")
    expect verdict("ann", "CHECK 1") == "OK safe, version 1.2"
    _ = send("ann", "ABORT 1")
    expect verdict("ann", "START 2").starts_with("ERR stale ")
  })
}

test "a step that a restart interrupts needs a new approval, and its breaker reported" {
  with_server(() => {
    start_rival_plans()
    _ = send("ann", read_back_a)
    for _ in 0..2 { restart() }
    expect verdict("ann", "DONE 1 1").starts_with("ERR suspended ")
    approve_at(1, "1.3")
    expect verdict("ann", read_back_a) == unconfirmed

    _ = send("ann", "REPORT PHOTOS-A CLOSED")
    expect is_go_ahead(send("ann", read_back_a))
    expect verdict("ann", "DONE 1 1") == "OK plan 1 is completed"
    restart()
    expect not send("ann", "STATUS").contains("UNCONFIRMED")
  })
}

test "a server that can't record its start exits with 1, and serves nobody" {
  with_server(() => {
    start_rival_plans()
    send_sigterm()
    set_disk_fault(each(:full, :error))
    result = scenarios.run_command("--listen 127.0.0.1:8090 --site site.json")
    expect result.exit_code == 1 and not result.stdout.contains("listening")
  })
}

test "whatever fails as the server starts, no earlier approval gets a go-ahead" {
  with_server(() => {
    start_rival_plans()
    kill()
    simulate(() => start([]))

    expect ask_afresh(read_back_a).starts_with("ERR suspended ")
    expect ask_afresh("SHOW 2").contains("(approval out of date)")
  })
}
