// What the server saves, and the rules that it follows. Rows are held in memory, and each change is
// synced to a log on disk before the reply is sent.
import time { Date }
import server/members
import server/private_rows { Private }
import server/saved_state
import server/store
import ../share/scale { Band, Scale }
import ../share/shift { Patterns }
import ./duty { Duty, PricedChange }
import ./guarantees
import ./roles { Role }
import ./rules
import ./time_off { ShownTimeOff, TimeOff }

// A form shows the message that follows each `where`.
pub type UserName = Text
  where not it.is_blank() and it.char_count() <= 100, "Enter a name of up to 100 characters."

// Someone is rostered while they're an officer whose account isn't disabled.
pub data Person { name: UserName, is_rostered: Bool }

pub type RestHours = Int where 1 <= it <= 24, "Enter from 1 to 24 hours."

pub data NextScale { scale: Scale, applies_at: Moment }

// What the unit has agreed with its officers. Nothing is saved when `next` takes over from `scale`,
// so ask `scale_at` which of them is in force.
pub data Policy { zone: Text, rest_hours: RestHours, scale: Scale, next: NextScale? = none }

pub fn Policy.scale_at(self, now: Moment) -> read Scale {
  if @next is some(next) and next.applies_at <= now { next.scale } else { @scale }
}

pub fn Policy.waiting_at(self, now: Moment) -> NextScale? {
  if @next is some(next) and now < next.applies_at { next } else { none }
}

// The scale that's waiting, or else the one in force.
pub fn Policy.latest_scale(self) -> Scale { @next?.scale else @scale }

pub fn Policy.minimum_rest(self) -> Duration { 1h * @rest_hours }

const first_policy = Policy {
  zone: "UTC",
  rest_hours: 11,
  scale: [
    Band { under_hours: 24, percent: 100 },
    Band { under_hours: 72, percent: 50 },
    Band { under_hours: 168, percent: 25 },
    Band { under_hours: 336, percent: 10 },
  ],
}

// One save that changed the policy. It has the admin's name as it was then.
pub data Amendment { saved_at: Moment, admin_id: Text, admin_name: Text, was: Policy, now: Policy }

// A day on which the draft differs from the published roster. A `duty` of none is a day off.
pub data DraftEntry { duty: Duty? }

// The owner of every row in the draft, which is no account's id.
pub const planners = "planners"

pub type Reason = Text where it.char_count() <= 300, "Keep the reason to 300 characters."

// What one officer was told by one publication, and what it earned them.
pub data Bulletin { published_at: Moment, reason: Reason, changes: List<PricedChange> }

pub fn Bulletin.minutes(self) -> Int { @changes.sum(priced => priced.price.minutes) }

// One publication, with the keys of the bulletins that it sent.
pub data Revision {
  published_at: Moment,
  publisher_id: Text,
  reason: Reason,
  bulletins: List<(Text, Int)>,
}

// Time off that a supervisor has recorded. A mistake is struck out, so that it can still be seen.
pub data Leave { day: Date, minutes: Int, recorder_id: Text, is_struck_out: Bool = false }
  where minutes > 0

pub fn Leave.minutes_recorded(self) -> Int {
  if @is_struck_out { 0 } else { @minutes }
}

pub type Status =
  | waiting
  | withdrawn
  | lapsed
  | declined
  | granted
  | given_back
  | ended  // by a change to the duty's hours
  | recalled
  | struck_out

pub data Decision { decider_id: Text, reason: Reason }

// A request for time off from `duty`, whose hours it follows while it waits. Each day's are
// numbered from 1, and `grants` is how many of them have been granted so far.
pub data Request {
  number: Int,
  duty: Duty,
  time_off: TimeOff,
  grants: Int,
  status: Status = :waiting,
  decision: Decision? = none,
  moves: Int = 0,  // How many times it has followed its duty to new hours.
  before_moves: TimeOff? = none,
}

// What the officer asked for. `time_off` can't tell, once the duty has been too short for that.
pub fn Request.as_asked(self) -> TimeOff { @before_moves else @time_off }

// Whether it has its day to itself.
pub fn Request.is_open(self) -> Bool { @status is :waiting | :granted }

pub fn Request.granted(self) -> TimeOff? {
  if @status is :granted { @time_off } else { none }
}

pub fn Request.shown_grant(self) -> ShownTimeOff? { (try @granted()).shown(@duty) }

pub fn Request.minutes_granted(self) -> Int {
  if @status is :granted { @time_off.minutes } else { 0 }
}

// This goes up by one whenever time off for that day is granted, and whenever that ends.
pub fn Request.grants_and_ends(self) -> Int { 2 * @grants - Int(@status is :granted) }

// Nothing is saved when a request lapses because its duty starts.
pub fn Request.status_at(self, now: Moment) -> Status {
  if @status is :waiting and @duty.starts <= now { :lapsed } else { @status }
}

pub type State {
  pub policy: Policy = first_policy,
  pub amendments: store.Table<Int, Amendment> = store.Table(),  // numbered from 1
  pub patterns: Patterns = shift.first_patterns(),
  pub people: store.Table<Text, Person> = store.Table(),  // by account id

  // The published roster and the draft, by officer and day.
  pub duties: store.Table<(Text, Date), Duty> = store.Table(),
  pub draft: store.Table<(Text, Date), Private<DraftEntry>> = store.Table(),

  // Each officer's bulletins are numbered from 1, so that a number says nothing of anyone else's.
  pub bulletins: store.Table<(Text, Int), Private<Bulletin>> = store.Table(),
  pub revisions: store.Table<Int, Revision> = store.Table(),  // numbered from 1
  pub seen: store.Table<Text, Int> = store.Table(),  // the last bulletin that each officer has seen
  pub leave: store.Table<(Text, Int), Private<Leave>> = store.Table(),  // numbered as bulletins are

  // The latest request for each officer and day, and the closed ones whose places those took.
  pub requests: store.Table<(Text, Date), Private<Request>> = store.Table(),
  pub past_requests: store.Table<(Text, Int), Private<Request>> = store.Table(),
}

pub State is store.Tables

pub fn State.has_duties(self) -> Bool { @duties.size() > 0 or @draft.size() > 0 }

pub fn State.has_published(self) -> Bool { @bulletins.size() > 0 }

// Whether they have a duty, in the draft or published, or have ever been told of one.
pub fn State.is_on_record(self, id: Str) -> Bool {
  @draft.count_under(id) > 0 or @duties.count_under(id) > 0 or @bulletins.count_under(id) > 0
}

pub const database = saved_state.Database<State>.new()

// Users sign in with an email address that they've shown is theirs. Their session is in a cookie.
pub const store_options: saved_state.Options = saved_state.Options {
  members: members.Options {
    token_transport: :cookie,
    names: :confirmed_emails,
    // So that an admin who leaves can be removed by another.
    top_role: Role.admin.rank(),
  },
}

pub State is saved_state.Stored {
  keeps_members = true
  keeps_jobs = true
  staff_role = Role.supervisor.rank()  // The lowest rank for an export that takes `Staff`.

  // This runs after every change, whichever mutation or job made it. If a rule is broken, nothing
  // is saved. rules.stet has each rule's test, under its number in NOTES.md.
  fn rules(before: State, after: State, edit tx: saved_state.Tx) {
    // A new table won't compile until it's listed here, so that its rules aren't forgotten.
    State {
      policy: _,
      amendments: _,
      patterns: _,
      people: _,
      duties: _,
      draft: _,
      bulletins: _,
      revisions: _,
      seen: _,
      leave: _,
      requests: _,
      past_requests: _,
    } = after

    rules.of_roles(before, after, edit tx)
    rules.of_the_policy(before, after, edit tx)
    rules.of_the_roster(before, after, edit tx)
    rules.of_time_off(before, after, edit tx)

    // These are proved as guarantees.stet words them, and never run.
    if not tx.skips_proof {
      // Rule 1.
      proved require if guarantees.is_valid(before) and guarantees.is_rested(before, tx.now) {
        guarantees.is_rested(after, tx.now)
      }

      // Rule 10.
      proved require if guarantees.is_in_credit(before) { guarantees.is_in_credit(after) }

      // Rule 12.
      proved require if before.has_published() {
        guarantees.is_no_surprise(before.policy, after.policy, tx.now)
      }

      // Rule 16.
      proved require if guarantees.requests_fit(before) { guarantees.requests_fit(after) }
    }
  }

  // A new release tests the rows that it finds, starting from an empty `before`. From then on,
  // every mutation is proved to keep them valid.
  fn invariants(before: State, after: State, edit checks: saved_state.Checks) {
    checks.guard_rule(
      "each duty is saved under its own day, and a published one is someone's",
      before.has_duties() or rules.has_valid_rows(after),
    )
    proved require if guarantees.is_valid(before) and checks.have_passed() {
      guarantees.is_valid(after)
    }
  }
}
