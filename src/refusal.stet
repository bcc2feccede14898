import ./sites { Name }

// Why a command was refused. The console shows ERR, the case's name and the advice.
pub table Refusal | advice: Str {
  unknown         | "that isn't a command, and HELP lists them"
  title           | "a title is 1 to 200 bytes of printable text"
  plan            | "there's no such plan"
  breaker         | "there's no such breaker"
  step            | "that isn't one of the steps still to come"
  author          | "only its author can edit a plan"
  long            | "the plan has no room for another step"
  second          | "someone other than its author has to approve a plan"
  changed         | "the plan or the site has changed since that version, so CHECK it again"
  empty           | "the plan has no steps still to come"
  unsafe          | "a step isn't safe, and CHECK shows why"
  unseen          | "CHECK this plan on this console before you approve it"
  unapproved      | "the plan hasn't been approved"
  stale           | "the site has changed since the plan was approved, so it needs approving again"
  busy            | "another plan is underway"
  executing       | "the plan is being executed"
  unstarted       | "the plan hasn't been started"
  suspended       | "STOP, since the plan is suspended. REPORT any breaker that has moved"
  unreported      | "STOP, since a REPORT wasn't saved, and has to be sent again"
  ended           | "the plan has ended"
  operator        | "only the plan's operator can do that"
  order           | "that isn't the next step"
  unread          | "the step hasn't been read back"
}

// A read-back was refused because this breaker's position is in doubt.
pub data Unconfirmed { breaker: Name }

pub fn Unconfirmed.line(self) -> Text {
  "ERR unconfirmed REPORT whether {@breaker} is OPEN or CLOSED\n"
}
