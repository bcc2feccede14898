// A switching plan.

pub type PlanId = distinct Int
pub type Person = Text  // The name that goes with a token, in lower case.
pub type Title = Text where is_title(it)

// Other people's terminals show a title, so it can't have control characters.
fn is_title(text: Str) -> Bool {
  1 <= text.size <= 200 and not text.chars.any(c => c.is_unsafe_to_print())
}

pub data Plan { title: Title, author: Person }
