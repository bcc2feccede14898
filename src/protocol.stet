// Parses a line into a request.
import ./plans { PlanId, Title, Version }
import ./refusal { Refusal }
import ./rehearsal { Step }
import ./reports { Report }
import ./sites { Name, Position }

pub table Verb | arguments: Str                 | purpose: Str {
  status       | ""                             | "sum up the site as it is now"
  trace        | "[plan step]"                  | "list every load, now or after a step"
  plans        | "[before]"                     | "list the latest 100 plans"
  show         | "plan"                         | "list a plan's steps"
  plan         | "title"                        | "begin a plan"
  add          | "plan OPEN|CLOSE breaker"      | "add a step, and see what it would do"
  insert       | "plan step OPEN|CLOSE breaker" | "the same, before another step"
  drop         | "plan step"                    | "remove a step"
  check        | "plan"                         | "rehearse the steps still to come"
  approve      | "plan version"                 | "approve what CHECK showed, as a second person"
  start        | "plan"                         | "begin executing an approved plan"
  takeover     | "plan"                         | "become the operator of a plan that's underway"
  readback     | "plan words"                   | "repeat the next step exactly"
  done         | "plan step"                    | "record that the step has been carried out"
  abort        | "plan"                         | "end a plan where it is"
  report       | "breaker OPEN|CLOSED"          | "record a change that no step made"
  log          | "[before]"                     | "list the log's latest 100 entries"
  history      | "plan [before]"                | "the same, for one plan"
  help         | ""                             | "list the commands"
  quit         | ""                             | "close this console"
}

pub fn Verb.usage(self) -> Text { "{@name.upper_ascii()} {@arguments}".trim_end() }

pub type Request = query(Query) | command(Command) | quit

pub type Query =
  | help
  | status
  | trace
  | trace_after(id: PlanId, number: Int)
  | plans(before: PlanId?)
  | show(id: PlanId)
  | check(id: PlanId)
  | log(before: Int?)
  | history(id: PlanId, before: Int?)

pub type Command =
  | new_plan(title: Title)
  | add_step(id: PlanId, step: Step)
  | insert_step(id: PlanId, number: Int, step: Step)
  | drop_step(id: PlanId, number: Int)
  | approve(id: PlanId, named: Version)
  | start(id: PlanId)
  | take_over(id: PlanId)
  | read_back(id: PlanId, words: Text)
  | done(id: PlanId, number: Int)
  | abort(id: PlanId)
  | report(Report)

// These record what has already happened, or stop the work, so they mustn't wait for more room.
pub fn Command.is_urgent(self) -> Bool { self is :report(_) | :done(_, _) | :abort(_) }

// The verb is known, but what follows doesn't suit it.
pub data WrongArguments { verb: Verb }

// Returns the token.
pub fn parse_login(line: [u8]) -> Text? {
  [verb, token] = (try line.utf8()).words().list() else return none
  if verb.equals_no_case_ascii("LOGIN") { token } else { none }
}

pub fn parse(line: [u8]) -> Request {
  (word, rest) = first_word(line.utf8() else fail Refusal.unknown)
  verb = Verb.from_name(word.lower_ascii()) else fail Refusal.unknown
  parse_arguments(verb, rest) else fail WrongArguments { verb }
}

// Returns the first word, and what comes after it.
fn first_word(text: Str) -> (Str, Str) {
  word = text.words().first() else ""
  (word, text.trim().trim_prefix(word).trim())
}

fn parse_arguments(verb: Verb, text: Str) -> Request? {
  match (verb, text.words().list()[..]) {
    (:status, []) => :query(:status)
    (:trace, []) => :query(:trace)
    (:trace, [id, at]) => :query(:trace_after(try plan_id(id), try number(at)))
    (:plans, []) => :query(:plans(none))
    (:plans, [before]) => :query(:plans(try plan_id(before)))
    (:show, [id]) => :query(:show(try plan_id(id)))
    (:check, [id]) => :query(:check(try plan_id(id)))
    (:plan, [_, ..]) => :command(:new_plan(Title.of(text) else fail Refusal.title))
    (:add, [id, action, breaker]) => :command(:add_step(try plan_id(id), try step(action, breaker)))
    (:insert, [id, at, action, breaker]) =>
      :command(:insert_step(try plan_id(id), try number(at), try step(action, breaker)))
    (:drop, [id, at]) => :command(:drop_step(try plan_id(id), try number(at)))
    (:approve, [id, named]) => :command(:approve(try plan_id(id), try version(named)))
    (:start, [id]) => :command(:start(try plan_id(id)))
    (:takeover, [id]) => :command(:take_over(try plan_id(id)))
    (:readback, [id, _, ..]) => :command(:read_back(try plan_id(id), first_word(text).1))
    (:done, [id, at]) => :command(:done(try plan_id(id), try number(at)))
    (:abort, [id]) => :command(:abort(try plan_id(id)))
    (:report, [breaker, word]) => :command(:report(try report(breaker, word)))
    (:log, []) => :query(:log(none))
    (:log, [before]) => :query(:log(try number(before)))
    (:history, [id]) => :query(:history(try plan_id(id), none))
    (:history, [id, before]) => :query(:history(try plan_id(id), try number(before)))
    (:help, []) => :query(:help)
    (:quit, []) => :quit
    else => none
  }
}

fn number(word: Str) -> Int? { word.parse_digits(10) }

fn plan_id(word: Str) -> PlanId? { PlanId(try number(word)) }

fn version(word: Str) -> Version? {
  (edits, revision) = word.cut('.')
  Version { edits: try number(edits), revision: try number(try revision) }
}

fn breaker_name(word: Str) -> Name { Name.of(word) else fail Refusal.breaker }

fn report(breaker: Str, word: Str) -> Report? {
  Report { breaker: breaker_name(breaker), position: try Position.from_name(word.lower_ascii()) }
}

fn step(action: Str, breaker: Str) -> Step? {
  position: Position = match action.upper_ascii() {
    "OPEN" => :open
    "CLOSE" => :closed
    else => return none
  }

  Step { breaker: breaker_name(breaker), position }
}
