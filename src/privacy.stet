// Proves rule 6: nothing that an officer is sent depends on the draft, or on a colleague's duties,
// compensation, requests or time off. Nothing calls this code. Add each new export that takes `db`
// to it.
import calls { Edit, Seen }
import time { Date }
import server/backend { Now, Tx, User }
import ../share/shift { Patterns, Shift }
import ./account
import ./amendments
import ./board
import ./compensation
import ./decisions
import ./draft { Slot }
import ./history
import ./leave
import ./my_duties
import ./own_rows
import ./planning
import ./policy
import ./proposal { Quote }
import ./recall
import ./request_rows
import ./requests
import ./review
import ./roles { Role }
import ./state { State }
import ./waiting

// Two units that have the same rules and people, and the same rows for this one officer. Everything
// else may differ, including any table that's added later.
spec fn differ_only_in_secrets(one: State, other: State, id: Text) -> Bool {
  identical(one.policy, other.policy)
    and identical(one.amendments, other.amendments)
    and (every anyone: Text { identical(one.people.row(anyone), other.people.row(anyone)) })
    and (every day: Date {
      identical(one.duties.row((id, day)), other.duties.row((id, day)))
    })
    and own_rows.are_same(one.bulletins, other.bulletins, id)
    and own_rows.are_same(one.leave, other.leave, id)
    and own_rows.have_same_days(one.requests, other.requests, id)
    and own_rows.are_same(one.past_requests, other.past_requests, id)
    and one.seen.row(id) == other.seen.row(id)
}

type Outcome<T, E> = replied(T) | refused(E)

fn outcome<T, E>(call: fn() -> T fails E) -> Outcome<T, E> {
  :replied(call() catch refusal { return :refused(refusal) })
}

// Whether this user gets the same reply or the same refusal from both units, if they're an officer.
inline fn is_blind<T, E>(
  user: User,
  one: State,
  other: State,
  ask: fn(State) -> T fails E,
) -> ProofOnly<Bool> {
  if user.role < Role.planner.rank() { is_alike(user, one, other, ask) } else { proof_only(true) }
}

// The same, whatever their role.
inline fn is_alike<T, E>(
  user: User,
  one: State,
  other: State,
  ask: fn(State) -> T fails E,
) -> ProofOnly<Bool> {
  (first, second) = (outcome(() => ask(one)), outcome(() => ask(other)))
  own_rows.same_rows_count_alike(one.bulletins, other.bulletins, user.id)
  proof own_rows.same_rows_list_alike(one.bulletins, other.bulletins, user.id)
  proof own_rows.same_rows_list_alike(one.leave, other.leave, user.id)
  proof own_rows.same_days_list_alike(one.requests, other.requests, user.id)
  proof own_rows.same_rows_list_alike(one.past_requests, other.past_requests, user.id)
  proof_only(if differ_only_in_secrets(one, other, user.id) { identical(first, second) })
}

// Every query that takes `db`, with its arguments.
pub type Query =
  | me
  | week(Date?)
  | preview(Text, Date, Shift?)
  | ledger
  | account(Text)
  | statement(Text, Int?)
  | revisions(Int?)
  | revision(Int)
  | leave(Text)
  | schedule(Date?)
  | balance
  | unseen
  | policy
  | amendments(Int?)
  | draft_size
  | review(Date?)
  | requests(Text)
  | waiting
  | waiting_count
  | recall_offer(Text, Date, Int)

pub fn no_query_tells(
  user: User,
  one: State,
  other: State,
  now: Now,
  query: Query,
) -> ProofOnly<Bool> fails nothing {
  claim result

  match query {
    :me => is_blind(user, one, other, db => account.me(user, db))
    :week(day) => is_blind(user, one, other, db => board.week(user, db, now, day))
    :preview(id, day, shift) =>
      is_blind(user, one, other, db => board.preview(user, db, now, id, day, shift))
    :ledger => is_blind(user, one, other, db => compensation.ledger(user, db))
    :account(id) => is_blind(user, one, other, db => compensation.account(user, db, id))
    :statement(id, from) =>
      is_blind(user, one, other, db => compensation.statement(user, db, id, from))
    :revisions(from) => is_blind(user, one, other, db => history.list(user, db, from))
    :revision(number) => is_blind(user, one, other, db => history.one(user, db, number))
    :leave(id) => is_blind(user, one, other, db => leave.list(user, db, id))
    :schedule(from) => is_blind(user, one, other, db => my_duties.schedule(user, db, now, from))
    :balance => is_blind(user, one, other, db => my_duties.balance(user, db))
    :unseen => is_blind(user, one, other, db => my_duties.unseen(user, db))
    :policy => is_blind(user, one, other, db => policy.current(user, db, now))
    :amendments(from) => is_blind(user, one, other, db => amendments.list(user, db, from))
    :draft_size => is_blind(user, one, other, db => review.size(user, db))
    :review(through) => is_blind(user, one, other, db => review.current(user, db, now, through))
    :requests(id) => is_blind(user, one, other, db => requests.list(user, db, now, id))
    :waiting => is_blind(user, one, other, db => waiting.list(user, db, now))
    :waiting_count => is_blind(user, one, other, db => waiting.count(user, db, now))
    :recall_offer(id, day, number) =>
      is_blind(user, one, other, db => recall.offer(user, db, now, id, day, number))
  }
}

// Every mutation that takes `db` and doesn't take `Staff`, with its arguments.
pub type Mutation =
  | record(Text, Date, leave.Hours, leave.Minutes)
  | strike_out(Text, Int)
  | mark_seen(Int)
  | set(Seen<Slot>, Shift?)
  | swap(Seen<Slot>, Seen<Slot>)
  | repeat_week(Date, planning.WeeksAgo)
  | set_patterns(Edit<Patterns>)
  | change_policy(Edit<policy.Terms>)
  | withdraw_scale(Seen<policy.Waiting>)
  | publish(Seen<Quote>, review.Reason)
  | discard(Seen<Quote>)
  | ask(Seen<requests.OwnDuty>, requests.Portion)
  | withdraw(Date, Int)
  | give_back(Date, Int)
  | grant(Text, Date, Int, Int, decisions.Reason)
  | decline(Text, Date, Int, Int, decisions.Reason)
  | strike_out_grant(Text, Date, Int)
  | recall(Seen<recall.Terms>, recall.Reason)

fn run(user: User, edit db: State, edit tx: Tx, mutation: Mutation) {
  match mutation {
    :record(id, day, hours, minutes) =>
      leave.record(user, edit db, edit tx, id, day, hours, minutes)
    :strike_out(id, number) => leave.strike_out(user, edit db, edit tx, id, number)
    :mark_seen(number) => my_duties.mark_seen(edit db, edit tx, number)
    :set(seen, shift) => planning.set(user, edit db, edit tx, seen, shift)
    :swap(first, second) => planning.swap(user, edit db, edit tx, first, second)
    :repeat_week(week, weeks_ago) =>
      _ = planning.repeat_week(user, edit db, edit tx, week, weeks_ago)
    :set_patterns(edited) => _ = planning.set_patterns(edit db, edit tx, edited)
    :change_policy(edited) => _ = policy.change(edit db, edit tx, edited)
    :withdraw_scale(seen) => policy.withdraw_scale(edit db, edit tx, seen)
    :publish(seen, reason) => review.publish(user, edit db, edit tx, seen, reason)
    :discard(seen) => review.discard(user, edit db, edit tx, seen)
    :ask(seen, portion) => requests.ask(user, edit db, edit tx, seen, portion)
    :withdraw(day, number) => requests.withdraw(user, edit db, edit tx, day, number)
    :give_back(day, number) => requests.give_back(user, edit db, edit tx, day, number)
    :grant(id, day, number, moves, reason) =>
      decisions.grant(user, edit db, edit tx, id, day, number, moves, reason)
    :decline(id, day, number, moves, reason) =>
      decisions.decline(user, edit db, edit tx, id, day, number, moves, reason)
    :strike_out_grant(id, day, number) =>
      decisions.strike_out(user, edit db, edit tx, id, day, number)
    :recall(seen, reason) => recall.publish(user, edit db, edit tx, seen, reason)
  }
}

// An officer's mutation ends in the same way in both units, and copies no secret to where they
// could read it later. They are refused all but the four on their own rows, which return nothing.
pub fn no_mutation_tells(
  user: User,
  edit one: State,
  edit other: State,
  edit tx: Tx,
  mutation: Mutation,
) -> ProofOnly<Bool> fails nothing {
  claim result

  if tx.user_id != user.id or tx.role >= Role.planner.rank() { return proof_only(true) }

  if mutation is :ask(seen, portion) {
    return asking_tells_nothing(user, edit one, edit other, edit tx, seen, portion)
  }

  first = outcome(() => run(user, edit one, edit tx, mutation))
  second = outcome(() => run(user, edit other, edit tx, mutation))
  prove if differ_only_in_secrets(old one, old other, user.id) { identical(first, second) }
  proof_only(
    if differ_only_in_secrets(old one, old other, user.id) {
      identical(first, second)
        and differ_only_in_secrets(one, other, user.id)
        and (first is :refused(_) or mutation is :mark_seen(_) | :withdraw(..) | :give_back(..))
    }
  )
}

// Whether someone may ask for a day depends on no secret, whatever their role.
fn standing_is_blind(
  user: User,
  one: State,
  other: State,
  day: Date,
  now: Moment,
) -> ProofOnly<Bool> fails nothing {
  claim result

  totals = is_alike(user, one, other, db => compensation.account_of(db, user, user.id))
  prove totals
  asked = is_alike(user, one, other, db => request_rows.all_of(db, user, user.id))
  prove asked
  recorded = is_alike(user, one, other, db => compensation.is_recorded(db, user, (user.id, day)))
  prove recorded
  is_alike(user, one, other, db => requests.standing(db, user, user.id, day, now))
}

// This case of `no_mutation_tells` reads the most, so it's proved by itself.
fn asking_tells_nothing(
  user: User,
  edit one: State,
  edit other: State,
  edit tx: Tx,
  seen: Seen<requests.OwnDuty>,
  portion: requests.Portion,
) -> ProofOnly<Bool> fails nothing {
  proved require tx.user_id == user.id
  claim result

  own_rows.same_rows_count_alike(one.past_requests, other.past_requests, user.id)
  is_same = standing_is_blind(user, one, other, seen.value.day, tx.now)
  prove is_same
  first = outcome(() => requests.ask(user, edit one, edit tx, seen, portion))
  second = outcome(() => requests.ask(user, edit other, edit tx, seen, portion))
  prove if differ_only_in_secrets(old one, old other, user.id) { identical(first, second) }
  proof_only(
    if differ_only_in_secrets(old one, old other, user.id) {
      identical(first, second) and differ_only_in_secrets(one, other, user.id)
    }
  )
}

// Editing the draft changes nothing but secrets, whoever does it (rule 2), and nor does what's done
// for a colleague. So by the proofs above, it earns this officer nothing, and changes nothing they
// see.
pub fn leaves_no_trace(
  user: User,
  edit db: State,
  edit tx: Tx,
  mutation: Mutation,
  officer_id: Text,
) -> ProofOnly<Bool> fails nothing {
  claim result

  is_secret = match mutation {
    :set(..) | :swap(..) | :repeat_week(..) | :set_patterns(_) | :discard(_) => true
    :record(id, ..) | :strike_out(id, _) => id != officer_id
    :grant(id, ..) | :decline(id, ..) | :strike_out_grant(id, ..) => id != officer_id
    :recall(seen, _) => seen.value.officer_id != officer_id
    :mark_seen(_) | :ask(..) | :withdraw(..) | :give_back(..) => tx.user_id != officer_id
    :publish(..) => db.draft.count_under(officer_id) == 0
    :change_policy(_) | :withdraw_scale(_) => false
  }

  run(user, edit db, edit tx, mutation) catch _ { return proof_only(true) }  // Nothing is saved.
  proof_only(if is_secret { differ_only_in_secrets(old db, db, officer_id) })
}
