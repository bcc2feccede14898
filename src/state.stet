// The stored data, and the rules that every change to it has to follow.
import server/saved_state
import server/store
import ./events { Entry, Event, Stamp }
import ./plans { Board, Person, Plan, PlanId }
import ./refusal { Refusal }
import ./rehearsal { Step }
import ./safety
import ./sites { Name, Position, Site, Transfer }
import ./transfers

pub data LogIndexes {
  plan: store.Index<PlanId>,
  person: store.Index<Person>,
  started_by: store.Index<Person>,  // Taking a plan over counts as starting it.
}

pub LogIndexes is store.Indexes<Int, Entry> {
  fn add_keys(edit self, _number: Int, entry: Entry) {
    if entry.plan is some(id) { @plan.add(id) }
    @person.add(entry.by.person)
    if entry.event is :started | :took_over(_) { @started_by.add(entry.by.person) }
  }
}

// An unconfirmed breaker's row. Only its key matters.
data Doubt {}

Doubt is store.Row {
  version = 2

  // Older builds kept the position that the site file gave an added breaker.
  fn upgrade(take _old: Position) -> Doubt { Doubt {} }
}

pub type State {
  pub readonly log: store.Table<Int, Entry, store.InMemory, LogIndexes> = store.Table(),
  pub readonly plans: store.Table<PlanId, Plan> = store.Table(),
  // A breaker that's dropped from the site keeps its row, so that starting the server with the
  // wrong file doesn't lose any positions.
  breakers: store.Table<Name, Position> = store.Table(),
  // The unconfirmed breakers, which were added to the site or had a step stopped after its
  // go-ahead. There may be thousands, and every change would copy a Set.
  doubts: store.Table<Name, Doubt> = store.Table(),
  // Older builds kept the stopped ones here. A start moves them to `doubts`.
  older_doubts: Set<Name> = Set(),
  site_digest: Text = "",
  pub readonly underway: PlanId? = none,
  // This goes up with each start, recorded step and unexpected change, even one that leaves its
  // breaker where it was.
  pub readonly revision: Int = 0,
}

// These are the names that older builds saved them under.
pub State is store.Tables {
  doubts as "assumed"
  older_doubts as "unconfirmed"
}

pub const database = saved_state.Database<State>.new()

pub fn State.new() -> State { State {} }

pub State is saved_state.Stored {
  // This runs after every change, and nothing is saved if a rule is broken. That would refuse the
  // REPORT of a real trip, so each rule is also proved never to be.
  fn rules(before: State, after: State, edit tx: saved_state.Tx) {
    is_same_site = after.site_digest == before.site_digest
      and after.breakers.all_changes(before.breakers, (_, was, now) => was == now)
    kept_revision = tx.keeps_rule(
      "the revision goes up if a breaker or the site changes, and never goes down",
      after.revision > before.revision or (after.revision == before.revision and is_same_site),
    )
    proved require kept_revision

    past_is_kept = after.plans.all_changes(before.plans, (_, was, now) => keeps_past(was, now))
    kept_past = tx.keeps_rule("recorded steps and ended plans never change", past_is_kept)
    proved require kept_past

    log_is_kept = after.log.all_old_rows(before.log, _ => false)
    kept_log = tx.keeps_rule("the log is never rewritten", log_is_kept)
    proved require kept_log

    is_run_current = after.is_run_current()
    tx.guard_rule("a plan is executed only while its approval is current", is_run_current)

    is_underway_known = after.plans.all_changes(
      before.plans,
      (id, _, now) => (now is some(plan) and plan.is_underway()) == (after.underway == id),
    )
    is_one_underway = is_underway_known and after.keeps_underway(before)
    tx.guard_rule("only one plan is underway", is_one_underway)

    // Those two depend on plans that the change doesn't read. Only tests skip the proof.
    if not tx.skips_proof {
      proved require if before.is_valid() { is_run_current and is_one_underway }
      proved require if before.is_valid() { after.is_valid() }
    }
  }
}

// A new server starts out like this, and every change keeps it so.
pub spec fn State.is_valid(self) -> Bool {
  (if @underway is some(id) { @plans.row(id) is not none }) and every id: PlanId {
    if @plans.row(id) is some(plan) { fits(plan, @underway == id, @revision) }
  }
}

// `underway` names just the plan that's being executed or is suspended. One that's being executed
// has an approval for the site as it is now, and no approval is for a revision that's yet to come.
spec fn fits(plan: Plan, is_underway: Bool, revision: Int) -> Bool {
  match plan.mode {
    :executing(run) => is_underway and run.approval.revision == revision
    :suspended(_) => is_underway
    :approved(approval) => not is_underway and approval.revision <= revision
    :planning | :completed | :aborted => not is_underway
  }
}

pub proof fn new_state_is_valid() { claim State.new().is_valid() }

fn State.is_run_current(self) -> Bool {
  id = @underway else return true
  match @plans.get(id)?.mode {
    some(:executing(run)) => run.approval.revision == @revision
    some(:suspended(_)) => true
    else => false
  }
}

// A plan that was underway gives up its place only by ending.
fn State.keeps_underway(self, before: State) -> Bool {
  id = before.underway else return true
  @underway == id or (@plans.get(id) is some(plan) and plan.has_ended())
}

fn keeps_past(before: Plan?, after: Plan?) -> Bool {
  was = before else return true
  now = after else return false
  if was.has_ended() { return now == was }
  was.recorded <= now.recorded and now.steps[..was.recorded] == was.steps[..was.recorded]
}

pub fn State.add_to_log(edit self, by: Stamp, plan: PlanId?, event: Event) {
  @log.insert(@log.size() + 1, Entry { by, plan, event })
}

// ## Breakers

// Where the record has a breaker.
pub spec fn State.position(self, breaker: Name) -> Position? { @breakers.row(breaker) }

pub spec fn State.closed(self) -> SpecSet<Name> {
  claim every name: Name { result.has(name) == (@position(name) == :closed) }

  SpecSet.of(@breakers.contents().keys()).filter(name => @position(name) == :closed)
}

// The record differs from `before` in this breaker's position, and in no other's.
pub spec fn State.has_moved_only(self, before: State, breaker: Name, position: Position) -> Bool {
  every name: Name {
    @position(name) == if name == breaker { position } else { before.position(name) }
  }
}

pub spec fn State.has_moved_nothing(self, before: State) -> Bool {
  every name: Name { @position(name) == before.position(name) }
}

pub fn State.has_site(self, site: Site) -> Bool { @site_digest == site.digest }

// Takes up the site. The breakers that are already known stay where they are. One that's added to
// existing data may be an old one under a new name, so it's unconfirmed.
pub fn State.load_site(edit self, site: Site) {
  claim every name: Name {
    @position(name) == ((old self).position(name) else site.breakers.get(name))
  }

  claim every name: Name {
    is_added = old @revision > 0 and @position(name) != (old self).position(name)
    @is_unconfirmed(name) == ((old self).is_unconfirmed(name) or is_added)
  }

  for name, position in site.breakers {
    invariant every other: Name {
      loaded = if _rest.has(other) { none } else { site.breakers.get(other) }
      @position(other) == ((old self).position(other) else loaded)
    }

    if @breakers.has(name) { continue }
    @breakers.insert(name, position)
    if @revision > 0 { @doubt(name) }
  }

  @site_digest = site.digest
  @revision += 1
}

pub fn State.is_at(self, breaker: Name, position: Position) -> Bool {
  @breakers.get(breaker) == position
}

// The operator may have thrown this breaker, so the record may be behind the floor.
pub fn State.is_being_switched(self, breaker: Name) -> Bool {
  id = @underway else return false
  @plans.get(id) is some(plan) and plan.step_in_hand()?.breaker == breaker
}

// This raises the revision, and so voids approvals, even if the breaker is already there.
pub fn State.move_breaker(edit self, breaker: Name, position: Position) {
  @breakers.put(breaker, position)
  @revision += 1
}

pub fn State.closed_breakers(self) -> Set<Name> {
  claim every name: Name { result.has(name) == (@position(name) == :closed) }

  var closed = Set<Name>()
  for row in @breakers.all() {
    if row.value() is :closed { closed.add(row.key()) }
  }

  closed
}

// The transfer that the positions on record are in. A site that lists none doesn't read them.
pub fn State.transfer(self, site: Site) -> Transfer? {
  if site.transfers.is_empty() { none } else { transfers.find(site, @closed_breakers()) }
}

pub fn State.board(self, site: Site) -> Board {
  from site
  claim identical(result.site, site) and result.revision == @revision
  claim identical(result.closed, @closed_breakers())

  Board { site, closed: @closed_breakers(), revision: @revision }
}

// ## Unconfirmed breakers

pub spec fn State.is_unconfirmed(self, breaker: Name) -> Bool { @doubts.row(breaker) is not none }

// The unconfirmed breakers that the site has, in order of name.
pub fn State.unconfirmed_in(self, site: Site) -> List<Name> {
  claim every name: Name {
    result.has(name) == (@is_unconfirmed(name) and site.breakers.has(name))
  }

  @doubts.all().keys().filter(name => site.breakers.has(name))
}

fn State.doubt(edit self, breaker: Name) { @doubts.put(breaker, Doubt {}) }

// Call this just before a plan is stopped. Its operator may throw the breaker before they hear
// STOP.
pub fn State.doubt_step_in_hand(edit self, id: PlanId) {
  if @plans.get(id) is some(plan) and plan.step_in_hand() is some(step) { @doubt(step.breaker) }
}

// Returns whether the breaker was unconfirmed.
pub fn State.confirm(edit self, breaker: Name) -> Bool {
  was_unconfirmed = @doubts.has(breaker)
  if was_unconfirmed { @doubts.remove(breaker) }
  was_unconfirmed
}

pub spec fn State.is_unconfirmed_in_older_data(self, breaker: Name) -> Bool {
  @older_doubts.has(breaker)
}

// Takes up the doubts that an older build left. The oldest didn't save `Run.had_go_ahead`, so this
// looks for that step in the log.
pub fn State.take_up_older_doubts(edit self) {
  for breaker in replace(edit @older_doubts, Set()) { @doubt(breaker) }
  if @logged_go_ahead() is some(step) { @doubt(step.breaker) }
}

fn State.logged_go_ahead(self) -> Step? {
  for row in @log.all_with_key(it => it.plan, try @underway).reversed() {
    match row.value().event {
      :misread(_) => continue
      :read_back(_, step) => return step
      else => break
    }
  }

  none
}

// ## Plans

pub spec fn State.steps_to_come(self, id: PlanId) -> [Step] {
  plan = @plans.row(id) else return []
  plan.steps[plan.recorded..]
}

pub spec fn State.recorded(self, id: PlanId) -> Int { @plans.row(id)?.recorded else 0 }

pub spec fn State.has_current_approval(self, id: PlanId) -> Bool {
  @plans.row(id) is some(plan) and plan.approval()?.revision == @revision
}

pub spec fn State.is_executing(self, id: PlanId) -> Bool {
  @plans.row(id)?.mode is some(:executing(_))
}

pub spec fn State.is_suspended(self, id: PlanId) -> Bool {
  @plans.row(id)?.mode is some(:suspended(_))
}

pub spec fn State.operator(self, id: PlanId) -> Person? { (try @plans.row(id)).operator() }

pub spec fn State.has_no_new_operator(self, before: State) -> Bool {
  every id: PlanId {
    @operator(id) is none or @operator(id) == before.operator(id)
  }
}

// The step of this plan that its operator may now carry out.
pub spec fn State.go_ahead(self, id: PlanId) -> Step? {
  plan = try @plans.row(id)
  if plan.mode is :executing(run) and run.is_read_back {
    plan.steps.get(plan.recorded)
  } else {
    none
  }
}

// The step of this plan that its operator may have carried out, even if its go-ahead was withdrawn.
pub spec fn State.step_in_hand(self, id: PlanId) -> Step? {
  plan = try @plans.row(id)
  if plan.mode is :executing(run) and run.had_go_ahead {
    plan.steps.get(plan.recorded)
  } else {
    none
  }
}

// A change records just a plan's next step, if that had the go-ahead, and moves just its breaker.
pub spec fn State.records_only_go_aheads(self, before: State) -> Bool {
  every id: PlanId {
    if @recorded(id) != before.recorded(id) {
      @recorded(id) == before.recorded(id) + 1
        and before.go_ahead(id) is some(step)
        and @has_moved_only(before, step.breaker, step.position)
    }
  }
}

// Each plan whose approval is current has only safe steps to come, from the positions on record.
pub spec fn State.approvals_are_safe(self, site: Site) -> Bool {
  every id: PlanId {
    if @plans.row(id) is some(plan) and plan.approval()?.revision == @revision {
      safety.stays_safe(site, @closed(), @steps_to_come(id))
    }
  }
}

// If that held before a change, it still does, and a step that the change recorded has left the
// site with no hazards. If that's in a transfer, the plan's next step ends it.
pub spec fn State.keeps_safe(self, before: State, site: Site) -> Bool {
  opaque

  if before.is_valid() and before.approvals_are_safe(site) {
    @approvals_are_safe(site) and every id: PlanId {
      if @recorded(id) != before.recorded(id) {
        safety.is_safe_before(site, @closed(), @steps_to_come(id))
      }
    }
  } else {
    true
  }
}

// Plans are numbered from 1, so that people can say the numbers aloud.
pub fn State.add_plan(edit self, take plan: Plan) -> PlanId {
  id = PlanId(@plans.size() + 1)
  @plans.insert(id, plan)
  id
}

pub fn State.plan(self, id: PlanId) -> Plan { @plans.get(id) else fail Refusal.plan }

// Edits a plan, and keeps `underway` up to date. Only one plan can be underway, since each was
// rehearsed as if it had the site to itself.
pub fn State.edit_plan<T: Owned>(
  edit self,
  id: PlanId,
  make_edit: fn(edit Plan) -> T fails Refusal,
) -> T {
  var plan = @plan(id)
  answer = make_edit(edit plan)
  if plan.is_underway() {
    if @underway is some(other) and other != id { fail Refusal.busy }
    @underway = id
  } else if @underway == id {
    @underway = none
  }

  @plans.put(id, plan)
  answer
}

// Returns the breakers that would be closed if a plan were carried out up to this step.
pub fn State.closed_after_step(self, id: PlanId, number: Int) -> Set<Name> {
  plan = @plan(id)
  if plan.has_ended() { fail Refusal.ended }
  if not plan.recorded <= number <= plan.steps.size { fail Refusal.step }
  var closed = @closed_breakers()
  for step in plan.steps[plan.recorded..number] { closed = rehearsal.moved(closed, step) }
  closed
}
