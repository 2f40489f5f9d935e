// What the server saves, and the rules that it follows. Rows are held in memory, and each change is
// synced to a log on disk before the reply is sent.
import time { Date }
import server/members
import server/private_rows { Private }
import server/saved_state
import server/store
import ../share/scale { Band, Scale }
import ../share/shift { Patterns }
import ./duty { Duty, PricedChange }
import ./guarantees
import ./roles { Role }
import ./rules
import ./time_off { ShownTimeOff, TimeOff }

// A form shows the message that follows each `where`.
pub type UserName = Text
  where not it.is_blank() and it.char_count() <= 100, "Enter a name of up to 100 characters."

// Someone is rostered while they're an officer whose account isn't disabled.
pub data Person { name: UserName, is_rostered: Bool }

pub type RestHours = Int where 1 <= it <= 24, "Enter from 1 to 24 hours."

pub data NextScale { scale: Scale, applies_at: Moment }

// What the unit has agreed with its officers. Nothing is saved when `next` takes over from `scale`,
// so ask `scale_at` which of them is in force.
pub data Policy { zone: Text, rest_hours: RestHours, scale: Scale, next: NextScale? = none }

pub fn Policy.scale_at(self, now: Moment) -> read Scale {
  if @next is some(next) and next.applies_at <= now { next.scale } else { @scale }
}

pub fn Policy.waiting_at(self, now: Moment) -> NextScale? {
  if @next is some(next) and now < next.applies_at { next } else { none }
}

// The scale that's waiting, or else the one in force.
pub fn Policy.latest_scale(self) -> Scale { @next?.scale else @scale }

fn Policy.scales(self) -> [Scale; 2] { [@scale, @latest_scale()] }

pub fn Policy.minimum_rest(self) -> Duration { 1h * @rest_hours }

const first_policy = Policy {
  zone: "UTC",
  rest_hours: 11,
  scale: [
    Band { under_hours: 24, percent: 100 },
    Band { under_hours: 72, percent: 50 },
    Band { under_hours: 168, percent: 25 },
    Band { under_hours: 336, percent: 10 },
  ],
}

// One save that changed the policy. It has the admin's name as it was then.
pub data Amendment { saved_at: Moment, admin_id: Text, admin_name: Text, was: Policy, now: Policy }

// A day on which the draft differs from the published roster. A `duty` of none is a day off.
pub data DraftEntry { duty: Duty? }

// The owner of every row in the draft, which is no account's id.
pub const planners = "planners"

pub type Reason = Text where it.char_count() <= 300, "Keep the reason to 300 characters."

// What one officer was told by one publication, and what it earned them.
pub data Bulletin { published_at: Moment, reason: Reason, changes: List<PricedChange> }

pub fn Bulletin.minutes(self) -> Int { @changes.sum(priced => priced.price.minutes) }

// One publication, with the keys of the bulletins that it sent.
pub data Revision {
  published_at: Moment,
  publisher_id: Text,
  reason: Reason,
  bulletins: List<(Text, Int)>,
}

// Time off that a supervisor has recorded. A mistake is struck out, so that it can still be seen.
pub data Leave { day: Date, minutes: Int, recorder_id: Text, is_struck_out: Bool = false }
  where minutes > 0

pub fn Leave.minutes_recorded(self) -> Int {
  if @is_struck_out { 0 } else { @minutes }
}

pub type Status =
  | waiting
  | withdrawn
  | lapsed
  | declined
  | granted
  | given_back
  | ended  // by a change to the duty's hours
  | recalled
  | struck_out

pub data Decision { decider_id: Text, reason: Reason }

// A request for time off from `duty`, whose hours it follows while it waits. Each day's are
// numbered from 1, and `grants` is how many of them have been granted so far.
pub data Request {
  number: Int,
  duty: Duty,
  time_off: TimeOff,
  grants: Int,
  status: Status = :waiting,
  decision: Decision? = none,
  moves: Int = 0,  // How many times it has followed its duty to new hours.
  before_moves: TimeOff? = none,
}

// What the officer asked for. `time_off` can't tell, once the duty has been too short for that.
pub fn Request.as_asked(self) -> TimeOff { @before_moves else @time_off }

// Whether it has its day to itself.
pub fn Request.is_open(self) -> Bool { @status is :waiting | :granted }

pub fn Request.granted(self) -> TimeOff? {
  if @status is :granted { @time_off } else { none }
}

pub fn Request.shown_grant(self) -> ShownTimeOff? { (try @granted()).shown(@duty) }

pub fn Request.minutes_granted(self) -> Int {
  if @status is :granted { @time_off.minutes } else { 0 }
}

// This goes up by one whenever time off for that day is granted, and whenever that ends.
pub fn Request.grants_and_ends(self) -> Int { 2 * @grants - Int(@status is :granted) }

// Nothing is saved when a request lapses because its duty starts.
pub fn Request.status_at(self, now: Moment) -> Status {
  if @status is :waiting and @duty.starts <= now { :lapsed } else { @status }
}

pub type State {
  pub policy: Policy = first_policy,
  pub amendments: store.Table<Int, Amendment> = store.Table(),  // numbered from 1
  pub patterns: Patterns = shift.first_patterns(),
  pub people: store.Table<Text, Person> = store.Table(),  // by account id

  // The published roster and the draft, by officer and day.
  pub duties: store.Table<(Text, Date), Duty> = store.Table(),
  pub draft: store.Table<(Text, Date), Private<DraftEntry>> = store.Table(),

  // Each officer's bulletins are numbered from 1, so that a number says nothing of anyone else's.
  pub bulletins: store.Table<(Text, Int), Private<Bulletin>> = store.Table(),
  pub revisions: store.Table<Int, Revision> = store.Table(),  // numbered from 1
  pub seen: store.Table<Text, Int> = store.Table(),  // the last bulletin that each officer has seen
  pub leave: store.Table<(Text, Int), Private<Leave>> = store.Table(),  // numbered as bulletins are

  // The latest request for each officer and day, and the closed ones whose places those took.
  pub requests: store.Table<(Text, Date), Private<Request>> = store.Table(),
  pub past_requests: store.Table<(Text, Int), Private<Request>> = store.Table(),
}

pub State is store.Tables

pub fn State.has_duties(self) -> Bool { @duties.size() > 0 or @draft.size() > 0 }

pub fn State.has_published(self) -> Bool { @bulletins.size() > 0 }

// Whether they have a duty, in the draft or published, or have ever been told of one.
pub fn State.is_on_record(self, id: Str) -> Bool {
  @draft.count_under(id) > 0 or @duties.count_under(id) > 0 or @bulletins.count_under(id) > 0
}

pub const database = saved_state.Database<State>.new()

// Users sign in with an email address that they've shown is theirs. Their session is in a cookie.
pub const store_options: saved_state.Options = saved_state.Options {
  members: members.Options {
    token_transport: :cookie,
    names: :confirmed_emails,
    // So that an admin who leaves can be removed by another.
    top_role: Role.admin.rank(),
  },
}

pub State is saved_state.Stored {
  keeps_members = true
  keeps_jobs = true
  staff_role = Role.supervisor.rank()  // The lowest rank for an export that takes `Staff`.

  // This runs after every change, whichever mutation or job made it. If a rule is broken, nothing
  // is saved. Each that's followed by `proved require` is also proved for every mutation.
  fn rules(before: State, after: State, edit tx: saved_state.Tx) {
    State {
      policy,
      amendments,
      patterns,
      people,
      duties,
      draft,
      bulletins,
      revisions,
      seen,
      leave,
      requests,
      past_requests,
    } = after

    is_supervisor = tx.role >= Role.supervisor.rank()

    // ## Who may change what

    only_own_row = people.all_changes(before.people, (id, _, _) => id == tx.user_id)
    tx.guard_rule("only a supervisor adds or changes someone else", only_own_row or is_supervisor)

    by_admin = policy == before.policy or tx.role >= Role.admin.rank()
    kept_by_admin = tx.keeps_rule("only an admin changes the policy", by_admin)
    proved require kept_by_admin

    by_planner = tx.role >= Role.planner.rank()
      or (patterns == before.patterns and draft.all_changes(before.draft, (_, _, _) => false))
    kept_by_planner =
      tx.keeps_rule("only a planner edits the draft or the usual shifts", by_planner)
    proved require kept_by_planner

    by_supervisor = duties.all_changes(
      before.duties,
      (key, _, _) => is_supervisor and key.0 != tx.user_id,
    )
      and bulletins.all_changes(
        before.bulletins,
        (key, _, _) => is_supervisor and key.0 != tx.user_id,
      )
      and revisions.all_changes(before.revisions, (_, _, _) => is_supervisor)
    kept_by_supervisor =
      tx.keeps_rule("only a supervisor publishes, and not for themselves", by_supervisor)
    proved require kept_by_supervisor

    by_its_officer = seen.all_changes(before.seen, (id, _, _) => id == tx.user_id)
    kept_by_its_officer =
      tx.keeps_rule("only its officer says that a change has been seen", by_its_officer)
    proved require kept_by_its_officer

    by_another =
      leave.all_changes(before.leave, (key, _, _) => is_supervisor and key.0 != tx.user_id)
    kept_by_another =
      tx.keeps_rule("only a supervisor records time off, and not their own", by_another)
    proved require kept_by_another

    kept_whose_say = tx.keeps_rule(
      "only its officer makes or takes back a request, and only another supervisor settles it",
      rules.has_the_say(before, after, tx.user_id, is_supervisor),
    )
    proved require kept_whose_say

    // ## Changes to the policy

    kept_warning = tx.keeps_rule(
      "after the first publication, a new scale waits 168 hours",
      not after.has_published() or rules.gives_warning(before.policy, after.policy, tx.now),
    )
    proved require kept_warning
    if not tx.skips_proof {
      proved require if before.has_published() {
        guarantees.is_no_surprise(before.policy, after.policy, tx.now)
      }
    }

    // This isn't part of Scale's type, since a longer one that's already saved has to open.
    is_small = policy.scales().all(it => it.size <= 20 or before.policy.scales().has(it))
    kept_small = tx.keeps_rule("a new scale has at most 20 bands", is_small)
    proved require kept_small

    kept_the_list = tx.keeps_rule(
      "nothing on the list of changes to the policy is altered or removed",
      amendments.all_old_rows(before.amendments, _ => false),
    )
    proved require kept_the_list

    kept_listed = tx.keeps_rule(
      "every change to the policy is listed, and nothing else is",
      rules.lists_each_amendment(before, after, tx.user_id, tx.now),
    )
    proved require kept_listed

    // ## The roster and its cost

    stays_earned = bulletins.all_old_rows(before.bulletins, _ => false)
      and revisions.all_old_rows(before.revisions, _ => false)
      and people.all_changes(
        before.people,
        (id, _, _) => people.has(id) or bulletins.count_under(id) == 0,
      )
    kept_stays_earned = tx.keeps_rule("what's been earned is never changed or erased", stays_earned)
    proved require kept_stays_earned

    // Staff know an officer's rows only by the name that's shown with them.
    stays_theirs = people.all_changes(before.people, (id, was, new) => {
      was is none or new?.name == was?.name or not before.is_on_record(id)
    })

    kept_stays_theirs = tx.keeps_rule("duties and time off stay under the same name", stays_theirs)
    proved require kept_stays_theirs

    spares_the_past = duties.all_old_rows(before.duties, duty => duty.starts > tx.now)
      and duties.all_new_values(before.duties, duty => duty.starts, starts => starts > tx.now)
    kept_the_past = tx.keeps_rule("a duty that has started is never changed", spares_the_past)
    proved require kept_the_past

    // A duty's instants are worked out once, so another zone would leave them at odds with its
    // hours.
    is_in_place = policy.zone == before.policy.zone or not before.has_duties()
    kept_the_zone = tx.keeps_rule("the time zone is fixed once there's a duty", is_in_place)
    proved require kept_the_zone

    tx.guard_rule(
      "no published roster breaks the minimum rest",
      rules.keeps_rest(before, after, tx.now),
    )
    if not tx.skips_proof {
      proved require if guarantees.is_valid(before) and guarantees.is_rested(before, tx.now) {
        guarantees.is_rested(after, tx.now)
      }
    }

    kept_told = tx.keeps_rule(
      "every published change is told to its officer",
      rules.tells_each_change(before, after),
    )
    proved require kept_told

    kept_priced = tx.keeps_rule(
      "time off is only earned by a published change, at the notice that it really gives",
      rules.prices_each_change(before, after, tx.now),
    )
    proved require kept_priced

    kept_leave = tx.keeps_rule(
      "time off stays on its officer's record, and can only be struck out",
      rules.keeps_leave(before, after),
    )
    proved require kept_leave

    kept_within = tx.keeps_rule(
      "time off is only recorded for a duty that has started, and is no longer than it",
      rules.records_within_a_duty(before, after, tx.now),
    )
    proved require kept_within

    tx.guard_rule(
      "nobody takes more time off than they've earned",
      rules.covers_leave(before, after),
    )
    if not tx.skips_proof {
      proved require if guarantees.is_in_credit(before) { guarantees.is_in_credit(after) }
    }

    // ## Requests for time off

    kept_on_record = tx.keeps_rule(
      "a request stays on its officer's record, and only moves forward",
      past_requests.all_old_rows(before.past_requests, _ => false)
        and rules.keeps_requests(before, after, tx.now),
    )
    proved require kept_on_record

    tx.guard_rule(
      "a request is no longer than its published duty, and doesn't outlast its hours",
      rules.fits_each_request(before, after),
    )
    if not tx.skips_proof {
      proved require if guarantees.requests_fit(before) { guarantees.requests_fit(after) }
    }

    kept_granted = tx.keeps_rule(
      "until it's over, granted time off is only ended by its officer or a publication",
      rules.tells_each_ending(before, after, tx.user_id, tx.now),
    )
    proved require kept_granted

    earns_nothing = bulletins.all_changes(before.bulletins, (_, _, _) => false)
      or requests.all_changes(before.requests, (_, was, new) => rules.is_by_publication(was, new))
    kept_unpaid = tx.keeps_rule("asking, granting and giving back earn nothing", earns_nothing)
    proved require kept_unpaid
  }

  // A new release tests the rows that it finds, starting from an empty `before`. From then on,
  // every mutation is proved to keep them valid.
  fn invariants(before: State, after: State, edit checks: saved_state.Checks) {
    checks.guard_rule(
      "each duty is saved under its own day, and a published one is someone's",
      before.has_duties() or rules.has_valid_rows(after),
    )
    proved require if guarantees.is_valid(before) and checks.have_passed() {
      guarantees.is_valid(after)
    }
  }
}
