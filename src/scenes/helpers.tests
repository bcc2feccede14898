// The helpers that scenes share. One that only a single file needs is at the top of that file.
import server/scenarios {
  kill, power_loss, send_sigterm, set_disk_fault, start, wait, write_bytes, write_file,
}
import /src/samples

// ## Consoles

pub const people: List<Str> = ["ann", "bob", "cat", "cy"]

pub fn token_of(person: Str) -> Text { "{person}-0123456789abcdef" }

// Opens a new connection, which is named after the person.
pub fn sign_in(person: Str) { sign_in_on(person, person) }

pub fn sign_in_on(connection: Str, person: Str) {
  expect write_bytes(connection, "", 10s).bytes().starts_with("HELLO")
  expect send(connection, "LOGIN {token_of(person)}").starts_with("OK signed in as ")
}

pub fn reconnect(connection: Str, person: Str) {
  scenarios.close(connection)
  sign_in_on(connection, person)
}

pub fn sign_in_everyone() {
  for person in people { sign_in(person) }
}

// Sends a line on the named connection, which stays open, and returns what comes back.
pub fn send(connection: Str, line: Str) -> Text {
  write_bytes(connection, "{line}\n", 10s).bytes().utf8_lossy().trim_end()
}

// Returns the line that ends the reply, whatever alerts come before or after it.
pub fn verdict(connection: Str, line: Str) -> Text {
  lines = send(connection, line).lines()
  lines.first_where(it => it.starts_with("OK") or it.starts_with("ERR")) else panic("no reply")
}

// The same, with the disk full. It has room again by the time that this returns.
pub fn verdict_on_full_disk(connection: Str, line: Str) -> Text {
  set_disk_fault(:full)
  reply = verdict(connection, line)
  set_disk_fault(:ok)
  wait(10s)
  reply
}

pub fn receive(connection: Str) -> Text {
  write_bytes(connection, "", 1s).bytes().utf8_lossy().trim_end()
}

// Sends a line, and listens for a minute, or until the connection is closed.
pub fn hear_all(connection: Str, line: Str) -> scenarios.Reply {
  scenarios.write_bytes_until(connection, "{line}\n", 1m, _ => false)
}

// A fault may have closed the other connections, so this opens one with Ann's second token.
pub fn ask_afresh(line: Str) -> Text {
  sign_in("Ann")
  _ = receive("Ann")
  reply = send("Ann", line)
  scenarios.close("Ann")
  reply
}

// Signs in on a new connection, and returns the alerts that come with that.
pub fn warnings_for(person: Str) -> List<Text> {
  greeting = send("new", "LOGIN {token_of(person)}")
  scenarios.close("new")
  alerts_in(greeting)
}

// ## Reading replies

// Returns a reply's indented lines, which leaves out any alerts.
pub fn details(reply: Str) -> List<Text> {
  reply.lines().filter(line => line.starts_with("  ")).map(line => copy line)
}

pub fn alerts_in(text: Str, about: Str = "") -> List<Text> {
  text.lines().filter(it => it.starts_with("ALERT") and it.contains(about)).map(it => copy it)
}

pub fn is_go_ahead(reply: Str) -> Bool { reply.contains("OK go ahead") }

pub fn safe_version(reply: Str) -> Text? {
  (try reply.cut_text("\nOK safe, version ").1).cut('\n').0
}

// ## Lines that are sent or expected

pub const read_back_a = "READBACK 1 STEP 1 OPEN PHOTOS-A"
pub const read_back_close = "READBACK 1 STEP 1 CLOSE PHOTOS-B"
pub const photos_b_open = "REPORT PHOTOS-B OPEN"
pub const unseen = "ERR unseen CHECK this plan on this console before you approve it"
pub const unconfirmed = "ERR unconfirmed REPORT whether PHOTOS-A is OPEN or CLOSED"
pub const stop_alert = "ALERT STOP: plan 1 is suspended. REPORT any breaker that has moved."
pub const abort_alert = "ALERT STOP: plan 1 is aborted. REPORT any breaker that has moved."
pub const resume_alert = "ALERT bob has resumed plan 1. STATUS shows what to read back."

pub const trip_reply = """
    racks take 66001 W, and sources give 66001 W
    plan 1 is suspended, until its remaining steps are approved again
  OK PHOTOS-B was already open
  """

// ## Beginning a scene

pub const service_plan: List<Str> = ["OPEN BATCH-B", "OPEN UPS-A-OUT"]
pub const bypass_plan: List<Str> = ["CLOSE BYPASS-A", "OPEN UPS-A-OUT", "OPEN UPS-A-IN"]

// Ann writes the plan, which is numbered `id`.
pub fn write_plan(id: Int, steps: [Str]) {
  expect verdict("ann", "PLAN Test") == "OK plan {id}"
  for step in steps { expect verdict("ann", "ADD {id} {step}").ends_with(" added") }
}

pub fn approve_at(id: Int, version: Str) {
  expect verdict("bob", "CHECK {id}") == "OK safe, version {version}"
  expect verdict("bob", "APPROVE {id} {version}").starts_with("OK plan {id} approved")
}

// Everyone is signed in, and Bob has approved Ann's plan 1. `revision` is the second number of its
// version.
pub fn approve_plan(steps: [Str], revision: Int = 1) {
  sign_in_everyone()
  write_plan(1, steps)
  approve_at(1, "{steps.size}.{revision}")
}

// Ann has then started it.
pub fn start_plan(steps: [Str], revision: Int = 1) {
  approve_plan(steps, revision)
  expect send("ann", "START 1") == "OK read back: STEP 1 {steps[0]}"
}

// She has then been told to go ahead with step 1.
pub fn read_back_first_step(steps: [Str]) {
  start_plan(steps)
  expect send("ann", "READBACK 1 STEP 1 {steps[0]}").starts_with("OK go ahead")
}

// Bob has reported PHOTOS-B open, before anyone else signed in. Ann has then started plan 1.
pub fn start_with_feed_open(steps: [Str]) {
  sign_in("bob")
  expect verdict("bob", photos_b_open) == "OK PHOTOS-B is now open"
  scenarios.close("bob")
  start_plan(steps, revision: 2)
}

// Everyone is signed in, and Ann's plans 1 and 2 are both at version 1.1.
pub fn write_matching_plans() {
  sign_in_everyone()
  write_plan(1, ["OPEN PHOTOS-A"])
  write_plan(2, ["OPEN PHOTOS-B"])
}

// Plans 1 and 2 are approved, and each opens one of PHOTOS's feeds. Ann has started plan 1.
pub fn start_rival_plans() {
  write_matching_plans()
  for id in [1, 2] { approve_at(id, "1.1") }
  expect verdict("ann", "START 1") == "OK read back: STEP 1 OPEN PHOTOS-A"
}

// ## Going on from wherever a scene has got to

pub fn on_record() -> List<Text> { details(send("ann", "PLANS")) + details(send("ann", "LOG")) }

pub fn open_cables() -> List<Text> {
  details(send("ann", "TRACE")).filter(it => it.ends_with(" open"))
}

// Ann reports that each unconfirmed breaker is where the record has it.
fn confirm_breakers() {
  for line in details(send("ann", "STATUS")) {
    breaker = line.strip_prefix("  UNCONFIRMED ") else continue
    position = if open_cables().any(it => it.contains(" {breaker} ")) { "open" } else { "closed" }
    expect verdict("ann", "REPORT {breaker} {position}") == "OK {breaker} was already {position}"
  }
}

// Ann tries to start a plan and read back its next step. Returns the DONE that she's told to send.
pub fn try_read_back(id: Int) -> Text? {
  _ = send("ann", "START {id}")
  confirm_breakers()
  words = copy try verdict("ann", "STATUS").strip_prefix("OK read back: ")
  copy try verdict("ann", "READBACK {id} {words}").cut_text("send ").1
}

// Ann tries to take a plan's next step. Returns whether a breaker moved.
pub fn try_next_step(id: Int) -> Bool {
  done = try_read_back(id) else return false
  verdict("ann", done).starts_with("OK")
}

// Cy approves a plan if it's safe. Returns whether Ann then gets a go-ahead.
pub fn try_go_ahead(id: Int) -> Bool {
  version = safe_version(send("cy", "CHECK {id}")) else return false
  _ = send("cy", "APPROVE {id} {version}")
  try_read_back(id) is not none
}

// ## Restarts

pub type Stop = kill | power_loss | sigterm

// Stops the server, and starts it with this site. Everyone then signs in again.
pub fn restart(site_file: Str = samples.site_file, stop: Stop = :kill) {
  match stop {
    :kill => kill()
    :power_loss => power_loss()
    :sigterm => send_sigterm()
  }

  write_file("site.json", site_file)
  start([])
  for person in people { reconnect(person, person) }
}

// A fault may have restarted the server, which suspends the plan and voids every approval.
pub fn has_restarted() -> Bool { ask_afresh("LOG").count("loaded the site file") > 1 }
