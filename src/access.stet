// Who may see and do what. Queries and mutations ask these functions, and don't test the user
// themselves.
import calls
import server/backend { Tx, User }
import server/private_rows { Private }
import ./guarantees
import ./roles { Role }
import ./state { DraftEntry }

// Each action is open to its `least` role and to those above it.
pub table Action  | least: Role | refusal: Str {
  plan            | :planner    | "Only planners and supervisors can see or change the unit's roster."
  publish         | :supervisor | "Only a supervisor can publish the roster."
  record_time_off | :supervisor | "Only a supervisor can record time off."
  decide_time_off | :supervisor | "Only a supervisor can grant or decline time off."
  manage_people   | :supervisor | "Only a supervisor can manage people."
  give_roles      | :admin      | "Only an admin can give or change a role."
  set_policy      | :admin      | "Only an admin can change the rules."
}

pub fn may(rank: Int, action: Action) -> Bool {
  claim if rank == Role.officer.rank() { not result }

  rank >= action.least.rank()
}

// A mutation passes `tx.role`, which is what `State.rules` goes by.
pub fn permit(rank: Int, action: Action) {
  if not may(rank, action) { fail calls.forbidden(action.refusal) }
}

// Nobody decides on their own compensation, as a supervisor who used to be an officer otherwise
// could.
pub fn permit_for(tx: Tx, action: Action, officer_id: Str) {
  permit(tx.role, action)
  if officer_id == tx.user_id {
    fail calls.forbidden("That affects your own time off, so another supervisor has to do it.")
  }
}

// This is the only way to look inside the draft.
pub fn draft_entry(user: User, stored: Private<DraftEntry>) -> DraftEntry {
  claim if succeeds { user.role >= Role.planner.rank() }

  permit(user.role, :plan)
  stored.read(private_rows.read_as(state.planners)) else panic("the planners own the draft")
}

// This is the only way to look inside a row of someone's compensation.
pub fn compensation<T>(user: User, stored: Private<T>) -> read T {
  from stored

  claim if succeeds { stored.owner == user.id or user.role >= Role.planner.rank() }
  claim if succeeds { identical(guarantees.inside(stored), some(result)) }

  permit_to_see(user, stored.owner)
  stored.read(private_rows.read_as(stored.owner)) else panic("an owner can read their row")
}

pub fn permit_to_see(user: User, officer_id: Str) {
  if officer_id != user.id and not may(user.role, :plan) {
    fail calls.not_found("You can only see your own time off.")
  }
}
