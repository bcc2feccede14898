// One plan, and the rules for changing it. Other modules can't write its fields, and each method
// makes its own checks.
import server/store
import ./refusal { Refusal }
import ./rehearsal { Step }

pub const max_steps = 500

pub type PlanId = distinct Int
pub type Person = Text  // The name that goes with a token, in lower case.
pub type Title = Text where is_title(it)

// Other people's terminals show a title, so it can't have control characters.
fn is_title(text: Str) -> Bool {
  1 <= text.size <= 200 and not text.chars.any(c => c.is_unsafe_to_print())
}

pub type Plan {
  pub readonly title: Title,
  pub readonly author: Person,
  pub readonly steps: List<Step> = [],  // People number these from 1.
} where steps.size <= max_steps

pub Plan is store.Row

pub fn Plan.new(title: Title, author: Person) -> Plan { Plan { title, author } }

// ## Planning

pub fn Plan.insert_step(edit self, person: Person, number: Int, step: Step) {
  @check_can_edit(person)
  if not 1 <= number <= @steps.size + 1 { fail Refusal.step }
  if @steps.size == max_steps { fail Refusal.long }
  @steps.insert(number - 1, step)
}

pub fn Plan.drop_step(edit self, person: Person, number: Int) {
  @check_can_edit(person)
  if not 1 <= number <= @steps.size { fail Refusal.step }
  _ = @steps.remove(number - 1)
}

// If others could edit a plan, one of them could then approve their own steps.
fn Plan.check_can_edit(self, person: Person) {
  if person != @author { fail Refusal.author }
}
