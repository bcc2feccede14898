// One plan, and the rules for changing it. Other modules can't write its fields, and each method
// makes its own checks.
import server/store
import ./refusal { Refusal }
import ./rehearsal { Step }
import ./sites { Name, Site }

pub const max_steps = 500

pub type PlanId = distinct Int
pub type Person = Text  // The name that goes with a token, in lower case.
pub type Title = Text where is_title(it)

// Other people's terminals show a title, so it can't have control characters.
fn is_title(text: Str) -> Bool {
  1 <= text.size <= 200 and not text.chars.any(c => c.is_unsafe_to_print())
}

// The site as it stands. `revision` goes up whenever a breaker or the site changes.
pub data Board { site: read Site, closed: Set<Name>, revision: Int }

// Names what a CHECK showed: these steps, starting from these breaker positions.
pub data Version { edits: Int, revision: Int }

pub fn Version.text(self) -> Text { "{@edits}.{@revision}" }

// An approval holds only while the board is at `revision`.
pub data Approval { by: Person, revision: Int }

pub type Mode = planning | approved(Approval)

pub type Plan {
  pub readonly title: Title,
  pub readonly author: Person,
  pub readonly steps: List<Step> = [],  // People number these from 1.
  pub readonly edits: Int = 0,
  pub readonly mode: Mode = :planning,
} where steps.size <= max_steps
  // **Two people.** Nobody approves their own plan.
  claim if @mode is :approved(approval) { approval.by != @author }

pub Plan is store.Row

pub fn Plan.new(title: Title, author: Person) -> Plan { Plan { title, author } }

pub fn Plan.version(self, revision: Int) -> Version { Version { edits: @edits, revision } }

// ## Planning

pub fn Plan.insert_step(edit self, person: Person, number: Int, step: Step) {
  claim if succeeds { is_fair_edit(old self, self, person) }

  @check_can_edit(person)
  if not 1 <= number <= @steps.size + 1 { fail Refusal.step }
  if @steps.size == max_steps { fail Refusal.long }
  @note_edit()
  @steps.insert(number - 1, step)
}

pub fn Plan.drop_step(edit self, person: Person, number: Int) {
  claim if succeeds { is_fair_edit(old self, self, person) }

  @check_can_edit(person)
  if not 1 <= number <= @steps.size { fail Refusal.step }
  @note_edit()
  _ = @steps.remove(number - 1)
}

// Only the author edits a plan. That voids its approval, and the version of every earlier CHECK.
spec fn is_fair_edit(before: Plan, after: Plan, person: Person) -> Bool {
  person == before.author and after.edits > before.edits and after.mode is :planning
}

// If others could edit a plan, one of them could then approve their own steps.
fn Plan.check_can_edit(self, person: Person) {
  if person != @author { fail Refusal.author }
}

fn Plan.note_edit(edit self) {
  @edits += 1
  @mode = :planning
}

// ## Approval

pub fn Plan.approve(edit self, person: Person, board: Board, seen: Version) {
  // **Safe steps.** A plan is approved just when a second person has seen it as it is now, and
  // each of its steps leaves the site safe.
  claim succeeds
    == (person != @author
      and seen.edits == @edits
      and seen.revision == board.revision
      and not @steps.is_empty()
      and every i in 0..@steps.size {
        rehearsal.is_sound_step(board.site, board.closed, @steps, i)
      })

  claim @steps == old @steps
  claim if succeeds {
    @mode == :approved(Approval { by: person, revision: board.revision })
  }

  if person == @author { fail Refusal.second }
  if seen != @version(board.revision) { fail Refusal.changed }
  if @steps.is_empty() { fail Refusal.empty }
  if rehearsal.first_failure(board.site, board.closed, @steps) is not none { fail Refusal.unsafe }
  @mode = :approved(Approval { by: person, revision: board.revision })
}
