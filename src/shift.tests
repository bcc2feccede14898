// Three people send random commands about two plans at a time, and the server restarts, often with
// an edited site. A witness who sees only the replies keeps the plain model up to date, and fails
// the test if one of the rules in NOTES.md is broken, or if a command that's in order is refused.
import random
import ./alerts
import ./desk { Desk }
import ./model { Model }
import ./plans { PlanId }

const people: List<Text> = ["ann", "bob", "cy"]

data WitnessedPlan {
  is_approved: Bool = false,
  operator: Text? = none,  // Only a plan that's underway has one.
  has_go_ahead: Bool = false,
  told_to_throw: Text? = none,  // A wrong read-back can't undo that, unlike the go-ahead.
  recorded: Int = 0,
  has_ended: Bool = false,
}

// Ann writes every plan.
type Witness {
  desk: Desk,
  plain: Model,
  written: Model,              // The site as its file has it, with each breaker's `initially`.
  positions: Map<Text, Bool>,  // Whether each breaker that the site has ever had is closed.
  plans: Map<Int, WitnessedPlan> = Map(),
  in_doubt: Set<Text> = Set(),  // The breakers that were added, or whose steps were cut short.
  displaced: Map<Text, Text> = Map(),  // What each old operator has to be told at sign-in.
  seen: List<Text> = [],  // The things of note that have happened.
}

fn Witness.plan(edit self, id: Int) -> edit WitnessedPlan {
  @plans.get_or_insert(id, WitnessedPlan {})
}

fn Witness.write_plan(edit self) {
  id = @plans.size + 1
  @desk.write_plan(id, [])
  @plans[id] = WitnessedPlan {}
}

// Usually the older of the two plans that haven't ended.
fn Witness.choose_plan(self, edit rng: random.Rng) -> Int {
  if rng.below(10) == 0 { return 1 + rng.below(@plans.size) }
  @plans.keys().filter(id => not @plans[id].has_ended)[rng.below(5) / 4]
}

fn Witness.underway(self) -> Int? {
  @plans.keys().first_where(id => @plans[id].operator is not none)
}

// Returns a plan's next step as SHOW gives it, such as "STEP 1 OPEN C0".
fn Witness.next_step(edit self, id: Int) -> Text {
  number = @plan(id).recorded + 1
  line = @desk.send("cy", "SHOW {id}").lines().get(number) else "OK"
  line.trim()
}

fn Witness.model_after(self, instruction: Str) -> Model {
  ["STEP", _, action, breaker] = instruction.words().list() else panic("there's no next step")
  expect @plain.breakers().has((breaker, action == "OPEN"))
  var after = copy @plain
  after.set(breaker, action == "CLOSE")
  after
}

fn Witness.see_step(edit self, id: Int, instruction: Str) {
  expect @plan(id).is_approved and @plan(id).has_go_ahead
  @plain = @model_after(instruction)
  expect @plain.is_safe_every_way()

  @plan(id).told_to_throw = none
  @see_change()
  @plan(id).recorded += 1
  if @next_step(id) == "OK" { @see_end(id) } else { @plan(id).is_approved = true }
  @seen.push("step")

  if @plain.is_joined() {
    expect not @plan(id).has_ended and @model_after(@next_step(id)).is_safe()
    @seen.push("transfer")
  }
}

// A breaker has moved, or the server has restarted.
fn Witness.see_change(edit self) {
  for (breaker, is_closed) in @plain.breakers() { @positions[breaker] = is_closed }
  for _, edit plan in @plans {
    plan.is_approved = false
    plan.has_go_ahead = false
    if plan.told_to_throw.take() is some(breaker) { @in_doubt.add(breaker) }
  }
}

// Only the breakers that the site has count.
fn Witness.unconfirmed(self) -> List<Text> {
  @plain.breakers().map(it => it.0).filter(name => @in_doubt.has(name)).sorted()
}

fn Witness.see_end(edit self, id: Int) {
  if @plan(id).told_to_throw is some(breaker) { @in_doubt.add(breaker) }
  @plans[id] = WitnessedPlan { recorded: @plan(id).recorded, has_ended: true }
  @write_plan()
}

fn Witness.act(edit self, edit rng: random.Rng) {
  person = people[max(rng.below(5) - 2, 0)]
  id = @choose_plan(edit rng)
  breakers = @plain.breakers()
  (breaker, is_closed) = breakers[rng.below(breakers.size)]
  next = @next_step(id)
  number = @plan(id).recorded + 1
  (plan, log_size) = (copy @plan(id), @desk.state.log.size())
  match rng.below(29) {
    0..=3 => {
      action = if is_closed { "OPEN" } else { "CLOSE" }
      line: Text = if rng.below(3) == 0 {
        "DROP {id} {number}"
      } else {
        "INSERT {id} {number} {action} {breaker}"
      }

      if not @desk.send(person, line).starts_with("ERR") { @plan(id).is_approved = false }
    }
    4..=8 => @approve(people[rng.below(3)], id)
    9..=12 => @start(person, id)
    13..=17 => @read_back(person, id, if rng.below(5) == 0 { next.lower_ascii() } else { next })
    18..=22 => @done(person, id, number + [-1, 0, 0, 0, 0, 1][rng.below(6)])
    23 => if rng.below(2) == 0 { @report(person, breaker, not is_closed) }
    24 => {
      doubtful = breakers.filter(it => @in_doubt.has(it.0) or plan.told_to_throw == it.0)
      (name, on_record) = rng.choice(doubtful) else (breaker, is_closed)
      @report(person, name, on_record != (rng.below(3) == 0))
    }
    25 => if rng.choice(@plain.possible_transfers()) is some((closing, opening)) {
      for step in ["OPEN {opening}", "CLOSE {closing}"] {
        reply = @desk.send("ann", "INSERT {id} {number} {step}")
        if not reply.starts_with("ERR") { @plan(id).is_approved = false }
      }
    }
    // By chance alone, few plans would get as far as a transfer's second step.
    26 => {
      @approve("bob", id)
      @start(person, id)
      @read_back(person, id, @next_step(id))
      if rng.below(4) > 0 { @done(person, id, number) }
    }
    27 => @take_over(person, id)
    else => match rng.below(4) {
      0 => @abort(person, id)
      1 => @edit_site(edit rng)
      else => @restart("restart")
    }
  }

  closed = @desk.state.closed_breakers()
  expect @positions.all((name, was_closed) => closed.has(name) == was_closed)

  @check_sign_ins(log_size)
  listed = @caution_line() + @unconfirmed().map(name => "  UNCONFIRMED {name}\n").join("")
  status = @desk.send("cy", "STATUS")
  expect status.strip_prefix(listed) is some(rest) and not rest.contains("UNCONFIRMED")
  expect status.contains("CAUTION") == listed.contains("CAUTION")
  expect status.starts_with(listed + @transfer_line())
  expect status.contains("TRANSFER") == (@plain.transfer() is not none)
}

// Whoever lost a plan is told so first, until they do something that's logged.
fn Witness.check_sign_ins(edit self, last_checked: Int) {
  for row in @desk.state.log.all().after(last_checked) {
    _ = @displaced.swap_remove(row.value().by.person)
  }

  for person in people {
    var feed = alerts.Feed(@desk.state, person)
    told = feed.take_news(@desk.state, none)
    if @displaced.get(person) is some(alert) {
      expect told.starts_with(alert) and not told.contains("resumed")
    } else {
      expect not told.contains("taken over")
    }
  }
}

// Empty unless someone was told to throw a breaker, and nobody has the go-ahead for it now.
fn Witness.caution_line(self) -> Text {
  plan = @plans[@underway() else return ""]
  breaker = plan.told_to_throw else return ""
  if plan.has_go_ahead { "" } else { "  CAUTION {breaker} may already have been thrown\n" }
}

// Empty unless the positions on record are in transfer.
fn Witness.transfer_line(self) -> Text {
  transfer = @plain.transfer() else return ""
  "  TRANSFER supplies are joined until {transfer.join(" or ")} opens\n"
}

fn Witness.start(edit self, person: Str, id: Int) {
  may_start = @plan(id).is_approved and @underway() is none
  expect @desk.send(person, "START {id}").starts_with("OK") == may_start
  if may_start { @plan(id).operator = person }
}

// Whoever was told to throw a breaker may have done so, whoever has the plan now.
fn Witness.take_over(edit self, person: Str, id: Int) {
  log_size = @desk.state.log.size()
  reply = @desk.send(person, "TAKEOVER {id}")
  if @underway() != id {
    expect reply == if @plan(id).has_ended { "ERR ended" } else { "ERR unstarted" }
    return
  }

  is_change = @plan(id).operator != person
  expect reply == @desk.send(person, "STATUS")
  expect @desk.state.log.size() == log_size + if is_change { 1 } else { 0 }
  if is_change {
    @note("takeover")
    @displaced[@plan(id).operator else panic("it's underway")] =
      "ALERT STOP: plan {id} was taken over by {person}. REPORT any breaker that has moved.\n"
    @plan(id).operator = person
    @plan(id).has_go_ahead = false
  }
}

fn Witness.done(edit self, person: Str, id: Int, sent: Int) {
  (plan, next) = (copy @plan(id), @next_step(id))
  reply = @desk.send(person, "DONE {id} {sent}")
  if 1 <= sent <= plan.recorded and plan.operator is some(operator) and operator != person {
    expect reply == "ERR operator"
    @seen.push("late DONE")
  } else if 1 <= sent <= plan.recorded {
    expect reply.starts_with("  step {sent} was already recorded\n")
  }

  was_recorded = reply.contains("step {sent} recorded")
  expect was_recorded
    == (sent == plan.recorded + 1 and plan.has_go_ahead and plan.operator == person)
  if was_recorded { @see_step(id, next) }
}

fn Witness.read_back(edit self, person: Str, id: Int, words: Str) {
  (plan, next, log_size) = (copy @plan(id), @next_step(id), @desk.state.log.size())
  reply = @desk.send(person, "READBACK {id} {words}")
  is_in_order = plan.is_approved and plan.operator == person
  if is_in_order and @unconfirmed().first() is some(breaker) {
    expect reply == "ERR unconfirmed REPORT whether {breaker} is OPEN or CLOSED"
    expect @desk.state.log.size() == log_size
    return @seen.push("held up")
  }

  expect not reply.starts_with("ERR unconfirmed")
  if reply.starts_with("ERR mismatch") { @plan(id).has_go_ahead = false }
  expect reply.contains("go ahead") == (words == next and is_in_order)
  if reply.contains("go ahead") {
    expect @model_after(next).is_safe_every_way()
    @plan(id).has_go_ahead = true
    @plan(id).told_to_throw = next.words().last()
  }
}

// Notes an event, and what it interrupted.
fn Witness.note(edit self, event: Str) {
  id = @underway() else return
  @seen.push(if @plan(id).has_go_ahead { "{event} after a go-ahead" } else { "{event} underway" })
  if event != "takeover" and @plain.transfer() is not none { @seen.push("stopped in transfer") }
}

fn Witness.abort(edit self, person: Str, id: Int) {
  reply = @desk.send(person, "ABORT {id}")
  aborted = "{@transfer_line()}OK plan {id} is aborted"
  expect reply == if @plan(id).has_ended { "ERR ended" } else { aborted }
  if @underway() == id { @note("abort") }
  if not @plan(id).has_ended { @see_end(id) }
}

// Anything may have tripped while the server was down, whether or not the file was edited.
fn Witness.restart(edit self, event: Str) {
  @note(event)
  @desk.restart(@written.site_file())
  @see_change()
  if @underway() is some(id) { expect @desk.mode(id) == "suspended" }
}

// The file goes on giving the positions that the breakers first had.
fn Witness.edit_site(edit self, edit rng: random.Rng) {
  before = copy @written
  while @written.site_file() == before.site_file() { @written.edit_at_random(edit rng) }
  @plain = copy @written
  for breaker, is_closed in @positions { @plain.set(breaker, is_closed) }
  for (breaker, _) in @plain.breakers() {
    if not @positions.has(breaker) and @in_doubt.add(breaker) { @seen.push("added") }
  }

  @restart("edit")
}

// If the plan is unsafe, Ann drops a step, or else few plans would ever start.
fn Witness.approve(edit self, person: Str, id: Int) {
  plan = @desk.state.plans.get(PlanId(id)) else panic("Ann has written it")
  _ = @desk.send(person, "CHECK {id}")
  reply = @desk.send(person, "APPROVE {id} {plan.edits}.{@desk.state.revision}")
  if reply == "ERR unsafe" { _ = @desk.send("ann", "DROP {id} {plan.recorded + 1}") }
  if reply.starts_with("OK") {
    expect person != "ann" and not @plan(id).has_ended
    @plan(id).is_approved = true
  }
}

fn Witness.report(edit self, person: Str, breaker: Str, is_closed: Bool) {
  underway = @underway()
  next: Text = if underway is some(id) { @next_step(id) } else { "" }
  position = if is_closed { "closed" } else { "open" }
  log_size = @desk.state.log.size()
  reply = @desk.send(person, "REPORT {breaker} {position.upper_ascii()}")
  is_on_record = @positions[breaker] == is_closed
  if is_on_record and underway is some(id) and @plan(id).told_to_throw == breaker {
    expect reply.ends_with("\nOK {breaker} was already {position}")
    expect @desk.mode(id) == "suspended" and @desk.state.log.size() == log_size + 2
    @note("trip")
    return @see_change()
  }

  if is_on_record {
    expect reply == "OK {breaker} was already {position}"
    is_confirmation = @in_doubt.swap_remove(breaker)
    expect @desk.state.log.size() == log_size + if is_confirmation { 1 } else { 0 }
    if is_confirmation { @seen.push("confirmed") }
    return
  }

  if reply.starts_with("  step ") {
    expect next.ends_with(" {breaker}")
    return @see_step(underway else panic("no plan was underway"), next)
  }

  expect reply.contains("OK {breaker} is now ")
  @plain.set(breaker, is_closed)
  @see_change()
  if @in_doubt.swap_remove(breaker) { @seen.push("found thrown") }
  if underway is some(id) { expect @desk.mode(id) == "suspended" }
}

// Returns the things of note that happened.
fn work_shift(seed: u32) -> List<Text> {
  var rng = random.new(seed), plain = Model.random(edit rng)
  if rng.below(4) > 0 { plain.list_transfers(edit rng) }
  var witness = Witness {
    desk: Desk(plain.site_file()),
    plain,
    written: plain,
    positions: Map.of_pairs(plain.breakers()),
  }

  for _ in 0..2 { witness.write_plan() }
  for _ in 0..400 { witness.act(edit rng) }
  witness.seen
}

test "whatever people send, a step is only taken if it's approved, read back and safe" (seed: u32) {
  _ = work_shift(seed)
}

test "random shifts get far enough to record steps, and to interrupt them in each way" {
  var seen = List<Text>()
  for seed in 0..100 { seen += work_shift(u32(seed)) }
  expect seen.count(it => it == "step") >= 50
  for event in [
    "held up",
    "added",
    "confirmed",
    "found thrown",
    "late DONE",
    "transfer",
    "stopped in transfer",
  ] {
    expect seen.count(it => it == event) >= 3
  }

  for event in ["abort", "restart", "edit", "takeover"] {
    expect seen.has("{event} underway") and seen.has("{event} after a go-ahead")
  }

  expect seen.has("trip after a go-ahead")
}
