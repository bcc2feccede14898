// The switching log's entries.
import ./plans { Person, PlanId, Version }
import ./rehearsal { Step }
import ./sites { Name, Position }

// Who did something, and when.
pub data Stamp { person: Person, at: Moment }

pub type Event =
  | site_loaded(digest: Text)
  | reported(breaker: Name, position: Position)
  | created
  | approved(version: Version)
  | started
  | read_back(number: Int, step: Step)
  | misread(number: Int)
  | recorded(number: Int, step: Step)
  | suspended
  | resumed
  | completed
  | aborted(was_underway: Bool)
  | confirmed(breaker: Name, position: Position)
  | took_over(previous: Person)

pub data Entry { by: Stamp, plan: PlanId?, event: Event }

pub fn Event.text(self) -> Text {
  match self {
    :site_loaded(digest) => "loaded the site file with SHA-256 {digest}"
    :reported(breaker, position) => "reported {breaker} {position.name}"
    :confirmed(breaker, position) => "confirmed {breaker} {position.name}"
    :created => "began the plan"
    :approved(version) => "approved version {version.text()}"
    :started => "started executing"
    :took_over(previous) => "took over from {previous}"
    :read_back(number, step) => "read back {step.numbered(number)}"
    :misread(number) => "misread step {number}"
    :recorded(number, step) => "recorded {step.numbered(number)}"
    :suspended => "suspended the plan"
    :resumed => "resumed the plan"
    :completed => "completed the plan"
    :aborted(_) => "aborted the plan"
  }
}

pub fn Entry.text(self) -> Text {
  subject = if @plan is some(id) { "plan {id}: " } else { "" }
  "{@by.at} {subject}{@by.person} {@event.text()}"
}
