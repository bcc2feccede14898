// The stored data, and the rules that every change to it has to follow.
import server/saved_state
import server/store
import ./plans { Plan, PlanId }

pub type State { pub readonly plans: store.Table<PlanId, Plan> = store.Table() }

pub State is store.Tables

pub const database = saved_state.Database<State>.new()

pub State is saved_state.Stored {
  fn rules(_before: State, _after: State, edit _tx: saved_state.Tx) {}
}

// Plans are numbered from 1, so that people can say the numbers aloud.
pub fn State.add_plan(edit self, take plan: Plan) -> PlanId {
  id = PlanId(@plans.size() + 1)
  @plans.insert(id, plan)
  id
}
