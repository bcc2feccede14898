// The switching log's entries.
import ./plans { Person, PlanId, Version }
import ./sites { Name, Position }

// Who did something, and when.
pub data Stamp { person: Person, at: Moment }

pub type Event =
  | site_loaded(digest: Text)
  | reported(breaker: Name, position: Position)
  | created
  | approved(version: Version)

pub data Entry { by: Stamp, plan: PlanId?, event: Event }

pub fn Event.text(self) -> Text {
  match self {
    :site_loaded(digest) => "loaded the site file with SHA-256 {digest}"
    :reported(breaker, position) => "reported {breaker} {position.name}"
    :created => "began the plan"
    :approved(version) => "approved version {version.text()}"
  }
}

pub fn Entry.text(self) -> Text {
  subject = if @plan is some(id) { "plan {id}: " } else { "" }
  "{@by.at} {subject}{@by.person} {@event.text()}"
}
