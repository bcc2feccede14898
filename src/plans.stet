// One plan, and the rules for changing it. Other modules can't write its fields, and each method
// makes its own checks.
import server/store
import ./refusal { Refusal }
import ./rehearsal { Step }
import ./safety
import ./sites { Name, Site }

pub const max_steps = 500

pub type PlanId = distinct Int
pub type Person = Text  // The name that goes with a token, in lower case.
pub type Title = Text where is_title(it)

// Other people's terminals show a title, so it can't have control characters.
fn is_title(text: Str) -> Bool {
  1 <= text.size <= 200 and not text.chars.any(c => c.is_unsafe_to_print())
}

// The site as it stands. `revision` goes up with each start, recorded step and unexpected change.
pub data Board { site: read Site, closed: Set<Name>, revision: Int }

// Names one plan's remaining steps, starting from these breaker positions. Other plans may have the
// same version, and it's easy to guess, so knowing it doesn't mean that someone has seen them.
pub data Version { edits: Int, revision: Int }

pub fn Version.text(self) -> Text { "{@edits}.{@revision}" }

// For one connection, the version at which CHECK last showed it each plan as safe.
pub type Checked = Map<PlanId, Version>

// An approval holds only while the board is at `revision`.
pub data Approval { by: Person, revision: Int }

// The approval follows the board through the plan's own steps, and through no other change.
pub data Run {
  approval: Approval,
  operator: Person,
  // The next step has the go-ahead now.
  is_read_back: Bool = false,
  // It has had one, even if a wrong read-back or a takeover has withdrawn that.
  had_go_ahead: Bool = false,
}

pub type Mode =
  | planning
  | approved(Approval)
  | executing(Run)
  | suspended(operator: Person)
  | completed
  | aborted

pub type Plan {
  pub readonly title: Title,
  pub readonly author: Person,
  pub readonly steps: List<Step> = [],  // People number these from 1.
  pub readonly recorded: Size = 0,      // How many of the steps have been carried out.
  pub readonly edits: Int = 0,
  pub readonly mode: Mode = :planning,
}
  where recorded <= steps.size <= max_steps
    and (mode is not :approved(_) | :executing(_) or recorded < steps.size)
  // **Two people.** Nobody approves their own plan.
  claim if @mode is :approved(approval) { approval.by != @author }
  claim if @mode is :executing(run) { run.approval.by != @author }

pub Plan is store.Row

pub fn Plan.new(title: Title, author: Person) -> Plan { Plan { title, author } }

pub fn Plan.version(self, revision: Int) -> Version { Version { edits: @edits, revision } }

pub fn Plan.remaining(self) -> [Step] { @steps[@recorded..] }

pub fn Plan.is_underway(self) -> Bool { @mode is :executing(_) | :suspended(_) }

pub fn Plan.has_ended(self) -> Bool { @mode is :completed | :aborted }

// The step that the operator has been told to take, and hasn't recorded.
pub fn Plan.step_in_hand(self) -> Step? {
  if @mode is :executing(run) and run.had_go_ahead { @steps[@recorded] } else { none }
}

// The step in hand, if a takeover or a wrong read-back has left nobody with its go-ahead.
pub fn Plan.withdrawn_step(self) -> Step? {
  if @mode is :executing(run) and run.is_read_back { none } else { @step_in_hand() }
}

// ## Planning

pub fn Plan.insert_step(edit self, person: Person, number: Int, step: Step) {
  claim if succeeds { is_fair_edit(old self, self, person) }

  @check_can_edit(person)
  if not @recorded < number <= @steps.size + 1 { fail Refusal.step }
  if @steps.size == max_steps { fail Refusal.long }
  @note_edit()
  @steps.insert(number - 1, step)
}

pub fn Plan.drop_step(edit self, person: Person, number: Int) {
  claim if succeeds { is_fair_edit(old self, self, person) }

  @check_can_edit(person)
  if not @recorded < number <= @steps.size { fail Refusal.step }
  @note_edit()
  _ = @steps.remove(number - 1)
}

// Only the author edits a plan. That voids its approval, and the version of every earlier CHECK.
// It leaves the recorded steps alone.
pub spec fn is_fair_edit(before: Plan, after: Plan, person: Person) -> Bool {
  person == before.author
    and after.edits > before.edits
    and after.mode is :planning | :suspended(_)
    and after.steps[..after.recorded] == before.steps[..before.recorded]
}

// If others could edit a plan, one of them could then approve their own steps.
fn Plan.check_can_edit(self, person: Person) {
  if person != @author { fail Refusal.author }
  @check_is_at_rest()
}

fn Plan.check_is_at_rest(self) {
  if @has_ended() { fail Refusal.ended }
  if @mode is :executing(_) { fail Refusal.executing }
}

fn Plan.note_edit(edit self) {
  @edits += 1
  if @mode is :approved(_) { @mode = :planning }
}

// ## Approval

pub spec fn Plan.approval(self) -> Approval? {
  match @mode {
    :approved(approval) => approval
    :executing(run) => run.approval
    :planning | :suspended(_) | :completed | :aborted => none
  }
}

// **Safe steps.** A plan is approved just when a second person has seen it as it is now, and each
// step that is still to come leaves the site safe.
pub spec fn Plan.is_approvable(
  self,
  person: Person,
  board: Board,
  named: Version,
  seen: Version?,
) -> Bool {
  steps = @steps[@recorded..]
  is_current = named.edits == @edits and named.revision == board.revision
  is_safe = every i in 0..steps.size { rehearsal.is_sound_step(board.site, board.closed, steps, i) }
  is_waiting = @mode is :planning | :approved(_) | :suspended(_) and not steps.is_empty()
  person != @author and is_current and seen == named and is_safe and is_waiting
}

// `named` is the version that the person sent, and `seen` is the one that CHECK last showed them.
// Approving a suspended plan resumes it.
pub fn Plan.approve(edit self, person: Person, board: Board, named: Version, seen: Version?) {
  claim succeeds == (old self).is_approvable(person, board, named, seen)
  claim if succeeds {
    safety.stays_safe(board.site, SpecSet.of(board.closed.keys()), @steps[@recorded..])
  }

  claim @steps == old @steps and @recorded == old @recorded
  claim if succeeds {
    given = Approval { by: person, revision: board.revision }
    @mode == :approved(given)
      or (@mode is :executing(run) and run.approval == given and not run.is_read_back)
  }

  @check_is_at_rest()
  if person == @author { fail Refusal.second }
  if named != @version(board.revision) { fail Refusal.changed }
  if @remaining().is_empty() { fail Refusal.empty }
  if rehearsal.first_failure(board.site, board.closed, @remaining()) is not none {
    fail Refusal.unsafe
  }

  // This comes last, so that nobody is sent to CHECK a plan that they still couldn't approve.
  if seen != named { fail Refusal.unseen }

  approval = Approval { by: person, revision: board.revision }
  @mode = if @mode is :suspended(operator) {
    :executing(Run { approval, operator })
  } else {
    :approved(approval)
  }
}

// ## Execution

pub spec fn Plan.operator(self) -> Person? {
  match @mode {
    :executing(run) => run.operator
    :suspended(operator) => operator
    :planning | :approved(_) | :completed | :aborted => none
  }
}

pub fn Plan.has_other_operator(self, person: Person) -> Bool {
  match @mode {
    :executing(run) => run.operator != person
    :suspended(operator) => operator != person
    :planning | :approved(_) | :completed | :aborted => false
  }
}

pub fn Plan.start(edit self, operator: Person, revision: Int) {
  claim @steps == old @steps and @recorded == old @recorded
  claim if succeeds {
    old @mode is :approved(approval)
      and approval.revision == revision
      and @mode == :executing(Run { approval, operator, is_read_back: false })
  }

  @check_is_at_rest()
  if @mode is :suspended(_) { fail Refusal.suspended }
  :approved(approval) = @mode else fail Refusal.unapproved
  if approval.revision != revision { fail Refusal.stale }
  @mode = :executing(Run { approval, operator })
}

// Returns who the operator was. A new one has to read the next step back for themselves. It stays
// in hand, since the old one may already have thrown its breaker.
pub fn Plan.take_over(edit self, person: Person) -> Person {
  claim @steps == old @steps and @recorded == old @recorded

  match copy @mode {
    :executing(run) => {
      if person != run.operator {
        @mode = :executing(Run { ..run, operator: person, is_read_back: false })
      }

      run.operator
    }
    :suspended(operator) => {
      @mode = :suspended(person)
      operator
    }
    :planning | :approved(_) => fail Refusal.unstarted
    :completed | :aborted => fail Refusal.ended
  }
}

// The words that have to be read back. They include the number, so a read-back of an earlier step
// on the same breaker won't do.
pub fn Plan.instruction(self) -> Text {
  claim @names_next_step(result)

  @steps[@recorded].numbered(@recorded + 1)
}

// This spells the words out again, so that a slip in `instruction` can't change the claims too.
pub spec fn Plan.names_next_step(self, words: [u8]) -> Bool {
  step = @steps.get(@recorded) else return false
  match step.position {
    :open => words == "STEP {@recorded + 1} OPEN {step.breaker}"
    :closed => words == "STEP {@recorded + 1} CLOSE {step.breaker}"
  }
}

// Returns whether the operator may go ahead. Wrong words withdraw an earlier go-ahead.
pub fn Plan.read_back(edit self, person: Person, board: Board, words: Str) -> Bool {
  // **Exact words.** Only the operator gets a go-ahead, and only by repeating the next step.
  claim if succeeds {
    old @mode is :executing(run)
      and run.operator == person
      and run.approval.revision == board.revision
      and result == (old self).names_next_step(words)
      and @mode
        == :executing(Run { ..run, is_read_back: result, had_go_ahead: run.had_go_ahead or result })
  }

  claim @steps == old @steps and @recorded == old @recorded

  // Whatever was approved, nobody is told to make the site unsafe.
  claim if succeeds and result {
    rehearsal.is_sound_step(board.site, board.closed, @steps[@recorded..], 0)
  }

  run = @run_at(board.revision)
  if person != run.operator { fail Refusal.operator }

  // The approval has covered this, unless an older build with other hazards gave it.
  if not rehearsal.next_step_passes(board.site, board.closed, @remaining()) { fail Refusal.unsafe }

  is_read_back = words == @instruction()
  @mode = :executing(Run { ..run, is_read_back, had_go_ahead: run.had_go_ahead or is_read_back })
  is_read_back
}

// Returns the step, for the caller to move its breaker. That takes the board to the next revision.
pub fn Plan.record_step(edit self, person: Person, revision: Int, number: Int) -> Step {
  // **In order, once.** A step is recorded just when it's the next, and has been read back.
  claim succeeds
    == (old @mode is :executing(run)
      and run.is_read_back
      and run.operator == person
      and run.approval.revision == revision
      and number == old @recorded + 1)
  claim @steps == old @steps
  claim if succeeds { @recorded == number and result == @steps[number - 1] }
  claim if succeeds { not (@mode is :executing(run) and run.is_read_back) }

  run = @run_at(revision)
  if person != run.operator { fail Refusal.operator }
  if number != @recorded + 1 { fail Refusal.order }
  if not run.is_read_back { fail Refusal.unread }

  mode: Mode = if number == @steps.size {
    :completed
  } else {
    :executing(Run {
      approval: Approval { ..run.approval, revision: revision + 1 },
      operator: person,
      had_go_ahead: false,
    })
  }

  self = Plan { ..self, recorded: number, mode }
  @steps[number - 1]
}

fn Plan.run_at(self, revision: Int) -> Run {
  match @mode {
    :executing(run) => if run.approval.revision == revision { run } else { fail Refusal.stale }
    :suspended(_) => fail Refusal.suspended
    :planning | :approved(_) => fail Refusal.unstarted
    :completed | :aborted => fail Refusal.ended
  }
}

// Returns whether the plan was being executed. Any go-ahead is withdrawn.
pub fn Plan.suspend(edit self) -> Bool {
  claim @mode is not :executing(_)
  claim @steps == old @steps and @recorded == old @recorded

  :executing(run) = @mode else return false
  @mode = :suspended(run.operator)
  true
}

// Anyone may stop the work.
pub fn Plan.abort(edit self) {
  claim @has_ended()
  claim @steps == old @steps and @recorded == old @recorded

  if @has_ended() { fail Refusal.ended }
  @mode = :aborted
}
