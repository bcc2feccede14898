// What a REPORT means. `execution.report` records it by that, and `talk.save_report` holds up the
// work by that if it can't be saved.
import ./plans { Person, PlanId }
import ./rehearsal { Step }
import ./sites { Name, Position }
import ./state { State }

pub data Report { breaker: Name, position: Position }

pub fn Report.command(self) -> Text { "REPORT {@breaker} {@position.name.upper_ascii()}" }

// What a breaker's unsaved REPORTs leave behind, until a later one is saved. `position` is the last
// one's, and `hides_change` says that there may have been a change which that doesn't show.
pub data Hold { position: Position, hides_change: Bool }

// A REPORT has the first of these that fits.
pub type Meaning =
  // The breaker is being switched, and is where the record has it. It may have been thrown and
  // tripped, or not have been thrown yet.
  | possible_trip
  // Unsaved REPORTs hid a change, as when the breaker has moved and gone back.
  | hidden_change
  | no_change
  // A monitor has seen the step with the go-ahead, before its operator has recorded it.
  | expected_step(id: PlanId, operator: Person, number: Int)
  | unexpected_change

// `hold` is the one on this breaker.
pub fn Report.meaning(self, state: State, hold: Hold?) -> Meaning {
  is_on_record = state.is_at(@breaker, @position)
  if is_on_record and state.is_being_switched(@breaker) {
    :possible_trip
  } else if hold is some(last) and (last.hides_change or last.position != @position) {
    :hidden_change
  } else if is_on_record {
    :no_change
  } else if state.underway is some(id)
      and state.plans.get(id) is some(plan)
      and plan.mode is :executing(run)
      and run.is_read_back
      and plan.remaining().first() == Step { breaker: @breaker, position: @position } {
    :expected_step(id, run.operator, plan.recorded + 1)
  } else {
    :unexpected_change
  }
}

// Returns the hold that takes the place of `hold`, if this REPORT can't be saved.
pub fn Report.hold_if_unsaved(self, state: State, hold: Hold?) -> Hold? {
  match @meaning(state, hold) {
    :no_change => none
    :expected_step(_, _, _) | :unexpected_change => Hold {
      position: @position,
      hides_change: false,
    }
    :possible_trip | :hidden_change => Hold { position: @position, hides_change: true }
  }
}
