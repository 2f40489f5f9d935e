// What the server saves, and the rules that it follows. Rows are held in memory, and each change is
// synced to a log on disk before the reply is sent.
import time { Date }
import server/members
import server/private_rows { Private }
import server/saved_state
import server/store
import ../share/scale { Band, Scale }
import ./duty { Duty, PricedChange }
import ./roles { Role }

// A form shows the message that follows each `where`.
pub type UserName = Text
  where not it.is_blank() and it.char_count() <= 100, "Enter a name of up to 100 characters."

// Someone is rostered while they're an officer whose account isn't disabled.
pub data Person { name: UserName, is_rostered: Bool }

pub type RestHours = Int where 1 <= it <= 24, "Enter from 1 to 24 hours."

// What the unit has agreed with its officers.
pub data Policy { zone: Text, rest_hours: RestHours, scale: Scale }

pub fn Policy.minimum_rest(self) -> Duration { 1h * @rest_hours }

const first_policy = Policy {
  zone: "UTC",
  rest_hours: 11,
  scale: [
    Band { under_hours: 24, percent: 100 },
    Band { under_hours: 72, percent: 50 },
    Band { under_hours: 168, percent: 25 },
    Band { under_hours: 336, percent: 10 },
  ],
}

// A day on which the draft differs from the published roster. A `duty` of none is a day off.
pub data DraftEntry { duty: Duty?, editor_id: Text }

// The owner of every row in the draft, which is no account's id.
pub const planners = "planners"

pub type Reason = Text where it.char_count() <= 300, "Keep the reason to 300 characters."

// What one officer was told by one publication, and what it earned them.
pub data Bulletin { published_at: Moment, reason: Reason, changes: List<PricedChange> }

pub fn Bulletin.minutes(self) -> Int { @changes.sum(priced => priced.price.minutes) }

// One publication, with the keys of the bulletins that it sent.
pub data Revision {
  published_at: Moment,
  publisher_id: Text,
  reason: Reason,
  bulletins: List<(Text, Int)>,
}

pub type State {
  pub policy: Policy = first_policy,
  pub people: store.Table<Text, Person> = store.Table(),  // by account id

  // The published roster and the draft, by officer and day.
  pub duties: store.Table<(Text, Date), Duty> = store.Table(),
  pub draft: store.Table<(Text, Date), Private<DraftEntry>> = store.Table(),

  // Each officer's bulletins are numbered from 1, so that a number says nothing of anyone else's.
  pub bulletins: store.Table<(Text, Int), Private<Bulletin>> = store.Table(),
  pub revisions: store.Table<Int, Revision> = store.Table(),  // numbered from 1
}

pub State is store.Tables

pub const database = saved_state.Database<State>.new()

// Users sign in with an email address that they've shown is theirs. Their session is in a cookie.
pub const store_options: saved_state.Options = saved_state.Options {
  members: members.Options {
    token_transport: :cookie,
    names: :confirmed_emails,
    // So that an admin who leaves can be removed by another.
    top_role: Role.admin.rank(),
  },
}

pub State is saved_state.Stored {
  keeps_members = true
  keeps_jobs = true
  staff_role = Role.supervisor.rank()  // The lowest rank for an export that takes `Staff`.

  // This runs after every change, whichever mutation or job made it. If a rule is broken, nothing
  // is saved.
  fn rules(before: State, after: State, edit tx: saved_state.Tx) {
    State { policy, people, duties: _, draft, bulletins: _, revisions: _ } = after

    only_own_row = people.all_changes(before.people, (id, _, _) => id == tx.user_id)
    tx.guard_rule(
      "only a supervisor adds or changes someone else",
      only_own_row or tx.role >= Role.supervisor.rank(),
    )

    tx.guard_rule(
      "only an admin changes the policy",
      policy == before.policy or tx.role >= Role.admin.rank(),
    )

    is_planner = tx.role >= Role.planner.rank()
    only_planners = draft.all_changes(before.draft, (_, _, _) => is_planner)
    tx.guard_rule("only a planner edits the draft", only_planners)
  }
}
