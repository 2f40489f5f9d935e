// The time off that each officer has earned and taken. It's always added up from their own rows, so
// there's no total that could disagree with them.
import calls
import fields
import time { Date }
import server/backend { User }
import server/private_rows { Private }
import ./access
import ./bulletins { ShownBulletin }
import ./guarantees
import ./own_rows
import ./paging
import ./state { Bulletin, Leave, Request, State }

// `taken` is the time off that's been recorded and the time off that's been granted, together.
pub data Account { key id: Text, name: Text, earned: Int, taken: Int, left: Int, unseen: Int }

pub Account is fields.Fields

// Every officer, and anyone else who has ever had a duty.
export query ledger(user: User, db: State) -> List<Account> {
  access.permit(user.role, :plan)
  var accounts = List<Account>()
  for id, person in db.people.all().to_map() {
    if person.is_rostered or db.bulletins.count_under(id) > 0 {
      accounts.push(account_of(db, user, id))
    }
  }

  accounts
}

export query account(user: User, db: State, officer_id: Text) -> Account {
  account_of(db, user, officer_id)
}

pub fn account_of(db: State, user: User, id: Str) -> Account {
  // Every one of their rows is counted, and nobody else's.
  claim if succeeds {
    result.earned == guarantees.earned(db.bulletins, id)
      and result.taken == guarantees.recorded(db.leave, id) + guarantees.granted(db.requests, id)
      and result.left == result.earned - result.taken
  }

  access.permit_to_see(user, id)
  person = db.people.get(id) else fail calls.not_found("There's no such officer.")
  (earned, taken) = totals(
    user,
    own_rows.all(db.bulletins, id),
    own_rows.all(db.leave, id),
    own_rows.by_day(db.requests, id),
  )
  unseen = db.bulletins.count_under(id) - bulletins.last_seen(db, id)
  Account { id, name: person.name, earned, taken, left: earned - taken, unseen }
}

// What's been earned and taken. This isn't given the State, so it can't depend on any other rows.
fn totals(
  user: User,
  told: [((Text, Int), Private<Bulletin>)],
  leave: [((Text, Int), Private<Leave>)],
  requests: [((Text, Date), Private<Request>)],
) -> (Int, Int) {
  (total_earned(user, told), total_recorded(user, leave) + total_granted(user, requests))
}

fn total_earned(user: User, rows: [((Text, Int), Private<Bulletin>)]) -> Int {
  claim if succeeds { result == rows.sum(row => guarantees.minutes_earned(row.1)) }

  var total = 0
  for row in rows { total += access.compensation(user, row.1).minutes() }
  total
}

fn total_recorded(user: User, rows: [((Text, Int), Private<Leave>)]) -> Int {
  claim if succeeds {
    result == rows.sum(row => guarantees.minutes_recorded(row.1))
  }

  var total = 0
  for row in rows { total += access.compensation(user, row.1).minutes_recorded() }
  total
}

fn total_granted(user: User, rows: [((Text, Date), Private<Request>)]) -> Int {
  claim if succeeds { result == rows.sum(row => guarantees.minutes_granted(row.1)) }

  var total = 0
  for row in rows { total += access.compensation(user, row.1).minutes_granted() }
  total
}

// An officer's leave, with the number of each row.
pub fn leave_of(db: State, user: User, id: Str) -> List<(Int, Leave)> {
  access.permit_to_see(user, id)
  opened(user, own_rows.all(db.leave, id))
}

pub fn is_recorded(db: State, user: User, key: (Text, Date)) -> Bool {
  has_day(leave_of(db, user, key.0), key.1)
}

fn has_day(rows: [(Int, Leave)], day: Date) -> Bool {
  rows.any(((_, leave)) => leave.day == day and not leave.is_struck_out)
}

fn opened(user: User, rows: [((Text, Int), Private<Leave>)]) -> List<(Int, Leave)> {
  rows.map(((key, stored)) => (key.1, copy access.compensation(user, stored)))
}

const page_size = 10

// `older` is what to pass as `from` for the next page, if there is one.
pub data Statement { bulletins: List<ShownBulletin>, older: Int? }

// An officer's bulletins, going back from the number `from`, or else from their newest.
export query statement(user: User, db: State, officer_id: Text, from: Int?) -> Statement {
  access.permit_to_see(user, officer_id)
  page = paging.page(db.bulletins.count_under(officer_id), from, page_size)
  Statement {
    bulletins: bulletins.between(db, user, officer_id, page.oldest, page.newest),
    older: page.older,
  }
}
