// A console for tests. It handles lines as talk.stet does, but with no network or disk. Each
// person has one connection.
import server/saved_state
import ./commands { Context }
import ./events { Stamp }
import ./execution
import ./plans { Checked, Person }
import ./protocol { WrongArguments }
import ./queries
import ./refusal { Refusal, Unconfirmed }
import ./samples
import ./sites { Site }
import ./state { State }

pub data Desk { site: Site, state: State, checked: Map<Person, Checked> = Map() }

pub fn Desk.new(site_file: Str = samples.site_file) -> Desk {
  var desk = Desk { site: samples.site(), state: State.new() }
  desk.restart(site_file)
  desk
}

pub fn Desk.restart(edit self, site_file: Str) {
  @site = sites.parse(site_file) catch e { panic("the site isn't valid: {e}") }
  @checked.clear()

  var draft = copy @state
  execution.load_site(edit draft, @site, Moment.epoch())
  @save(draft)
}

fn Desk.save(edit self, take draft: State) {
  var tx = saved_state.fake_tx("", Moment.epoch())
  saved_state.run_rules(@state, draft, edit tx)
  expect tx.broken_rule is none
  @state = draft
}

// Returns the reply. For a Refusal, that's just ERR and its code.
pub fn Desk.send(edit self, person: Str, line: Str) -> Text {
  reply = @respond(person, line) catch e {
    match e {
      Refusal(reason) => "ERR {reason.name}"
      Unconfirmed(doubt) => doubt.line()
      WrongArguments(_) => "ERR usage"
    }
  }

  reply.trim_end()
}

fn Desk.respond(edit self, person: Str, line: Str) -> Text {
  edit checked = @checked.get_or_insert(person, Checked())
  match protocol.parse(line) {
    :quit => "BYE"
    :query(query) => {
      answer = queries.run(@state, @site, query)
      if answer.safe_plan is some((id, version)) { checked[id] = version }
      answer.text
    }
    :command(command) => {
      var draft = copy @state
      by = Stamp { person, at: Moment.epoch() }
      reply = commands.run(edit draft, @site, by, Context { checked }, command)
      @save(draft)
      reply
    }
  }
}

// Ann writes the plan, which is numbered `id`.
pub fn Desk.write_plan(edit self, id: Int, steps: [Str]) {
  expect @send("ann", "PLAN Service UPS A") == "OK plan {id}"
  for step in steps { expect @send("ann", "ADD {id} {step}").ends_with(" added") }
}

pub fn desk_with_plan(steps: [Str]) -> Desk {
  var desk = Desk()
  desk.write_plan(1, steps)
  desk
}

// Bob checks a plan, and approves what he saw.
pub fn Desk.approve(edit self, id: Int) -> Text {
  version = @send("bob", "CHECK {id}").cut_text("OK safe, version ").1 else return "unsafe"
  @send("bob", "APPROVE {id} {version}")
}

// Returns what SHOW says of a plan's mode.
pub fn Desk.mode(edit self, id: Int) -> Text {
  @send("cy", "SHOW {id}").split_in(ascii_set("()")).get(1) else panic("SHOW has no mode")
}

// Ann has started plan 1, which puts UPS A on bypass.
pub fn desk_executing() -> Desk {
  var desk = desk_with_plan(["OPEN BATCH-B", "OPEN UPS-A-OUT", "CLOSE BYPASS-A"])
  expect desk.approve(1) == "OK plan 1 approved"
  expect desk.send("ann", "START 1") == "OK read back: STEP 1 OPEN BATCH-B"
  desk
}

pub fn Desk.carry_out(edit self, number: Int, step: Str) -> Text {
  expect @send("ann", "READBACK 1 STEP {number} {step}")
    == "OK go ahead: {step}, and then send DONE 1 {number}"
  @send("ann", "DONE 1 {number}")
}
