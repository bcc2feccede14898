// Three people send random commands about two plans. A witness who sees only the replies keeps the
// plain model up to date, and fails the test if one of the rules in NOTES.md is broken.
import random
import ./desk { Desk }
import ./model { Model }
import ./plans { PlanId }

const people: List<Text> = ["ann", "bob", "cy"]

data WitnessedPlan { is_approved: Bool = false, has_go_ahead: Bool = false, recorded: Int = 0 }

// Ann writes both plans.
type Witness { desk: Desk, plain: Model, plans: Map<Int, WitnessedPlan>, steps_seen: Int = 0 }

fn Witness.plan(edit self, id: Int) -> edit WitnessedPlan {
  @plans.get_or_insert(id, WitnessedPlan {})
}

// Returns a plan's next step as SHOW gives it, such as "STEP 1 OPEN C0".
fn Witness.next_step(edit self, id: Int) -> Text {
  number = @plan(id).recorded + 1
  line = @desk.send("cy", "SHOW {id}").lines().get(number) else "OK"
  line.trim()
}

fn Witness.model_after(self, instruction: Str) -> Model {
  ["STEP", _, action, breaker] = instruction.words().list() else panic("there's no next step")
  var after = copy @plain
  after.set(breaker, action == "CLOSE")
  after
}

fn Witness.see_step(edit self, id: Int, instruction: Str) {
  expect @plan(id).is_approved and @plan(id).has_go_ahead
  @plain = @model_after(instruction)
  expect @plain.is_safe()

  recorded = @plan(id).recorded + 1
  @void_approvals()
  @plans[id] = WitnessedPlan { is_approved: true, recorded }
  @steps_seen += 1
}

fn Witness.void_approvals(edit self) {
  for id in [1, 2] { @plans[id] = WitnessedPlan { recorded: @plan(id).recorded } }
}

fn Witness.act(edit self, edit rng: random.Rng) {
  person = people[max(rng.below(5) - 2, 0)]
  id = 1 + rng.below(5) / 4
  breakers = @plain.breakers()
  (breaker, is_closed) = breakers[rng.below(breakers.size)]
  next = @next_step(id)
  number = @plan(id).recorded + 1
  match rng.below(24) {
    0..=3 => {
      action = if is_closed { "OPEN" } else { "CLOSE" }
      line: Text = if rng.below(3) == 0 {
        "DROP {id} {number}"
      } else {
        "INSERT {id} {number} {action} {breaker}"
      }

      if not @desk.send(person, line).starts_with("ERR") { @plan(id).is_approved = false }
    }
    4..=8 => @approve(people[rng.below(3)], id)
    9..=12 => _ = @desk.send(person, "START {id}")
    13..=17 => {
      words: Text = if rng.below(5) == 0 { next.lower_ascii() } else { copy next }
      reply = @desk.send(person, "READBACK {id} {words}")
      if reply.starts_with("ERR mismatch") { @plan(id).has_go_ahead = false }
      if reply.contains("go ahead") {
        expect words == next and @plan(id).is_approved and @model_after(next).is_safe()
        @plan(id).has_go_ahead = true
      }
    }
    18..=22 => {
      sent = number + rng.below(5) / 4
      if @desk.send(person, "DONE {id} {sent}").contains("step {sent} recorded") {
        expect sent == number
        @see_step(id, next)
      }
    }
    else => if rng.below(2) == 0 { @report(person, breaker, not is_closed) }
  }
}

// If the plan is unsafe, Ann drops a step, or else few plans would ever start.
fn Witness.approve(edit self, person: Str, id: Int) {
  plan = @desk.state.plans.get(PlanId(id)) else panic("both plans exist")
  _ = @desk.send(person, "CHECK {id}")
  reply = @desk.send(person, "APPROVE {id} {plan.edits}.{@desk.state.revision}")
  if reply == "ERR unsafe" { _ = @desk.send("ann", "DROP {id} {plan.recorded + 1}") }
  if reply.starts_with("OK") {
    expect person != "ann"
    @plan(id).is_approved = true
  }
}

fn Witness.report(edit self, person: Str, breaker: Str, is_closed: Bool) {
  next_steps = [@next_step(1), @next_step(2)]
  underway = @desk.state.underway
  reply = @desk.send(person, "REPORT {breaker} {if is_closed { "CLOSED" } else { "OPEN" }}")
  if reply.starts_with("  step ") {
    id = Int(underway else panic("no plan was underway"))
    expect next_steps[id - 1].ends_with(" {breaker}")
    return @see_step(id, next_steps[id - 1])
  }

  expect reply.contains("OK {breaker} is now ")
  @plain.set(breaker, is_closed)
  @void_approvals()
}

// Returns the number of steps that were recorded.
fn work_shift(seed: u32) -> Int {
  var rng = random.new(seed), plain = Model.random(edit rng)
  var witness = Witness { desk: Desk(plain.site_file()), plain, plans: Map() }
  for id in [1, 2] { witness.desk.write_plan(id, []) }
  for _ in 0..300 { witness.act(edit rng) }

  closed = witness.desk.state.closed_breakers()
  for (breaker, is_closed) in witness.plain.breakers() { expect closed.has(breaker) == is_closed }
  witness.steps_seen
}

test "whatever people send, a step is only taken if it's approved, read back and safe" (seed: u32) {
  _ = work_shift(seed)
}

test "random shifts get far enough to record steps" {
  var steps = 0
  for seed in 0..100 { steps += work_shift(u32(seed)) }
  expect steps >= 50
}
