// Every helper that more than one file of tests uses. A `day` of 1 is 1 March 2027.
import calls { Edit, Seen }
import test_tabs { BrowserTab, css }
import time { Date }
import zone { Zone }
import server/scenarios {
  Checkpoint, TestClient, anonymous, as_user, becomes_true, checkpoint, last_as_reply,
}
import ../share/shift { Shift, o_clock }
import ./account
import ./board { Cell }
import ./calendar
import ./compensation { Account }
import ./decisions
import ./duty { Duty }
import ./main
import ./people { Person }
import ./planning
import ./policy
import ./proposal { Quote }
import ./recall
import ./requests { OwnDuty, Portion }
import ./reset
import ./review
import ./roles { Role }
import ./state { Reason, Status }
import ./time_off { TimeOff }

// ## Days, shifts and duties

// Scenes begin on Monday 1 March 2027, just after 09:00 UTC.
pub fn march(day: Int) -> Date {
  Date.of(2027, 3, 1)?.plus_days(day - 1) else panic("that's in the calendar")
}

pub fn hours(start: Int, end: Int, post: Str = "") -> Shift {
  Shift { start: o_clock(start), end: o_clock(end), post }
}

// In UTC.
pub fn duty_on(day: Int, start: Int, end: Int, post: Str = "") -> Duty {
  calendar.place(Zone.new_utc(), march(day), hours(start, end, post)) catch _ {
    panic("UTC skips no times")
  }
}

pub fn off(from: Duty, minutes: Int, is_at_start: Bool) -> TimeOff {
  TimeOff(Zone.new_utc(), from, minutes, is_at_start)
}

// ## The server and its people

// Runs a scene against the real main, on a simulated network, disk and clock.
pub fn play(scene: fn()) {
  settings: [Str] = [
    "ADMIN_EMAIL=admin@example.com",
    "ADMIN_PASSWORD=a-password",
    "SMTP={scenarios.mail_relay_address("smtp")}",
    "MAIL_FROM=app@example.com",
    "SITE_URL=https://app.example",
  ]

  scenarios.run(main.main, settings: settings, scene)
}

// The settings in `play` add an admin, who is `signed_in("admin")`.
pub fn signed_in(name: Str) -> TestClient {
  signing_in = Server.account.sign_in("{name}@example.com", "a-password")
  as_user(name).with_login(anonymous().post_call(signing_in))
}

// Returns someone whom the admin has invited, and their account's id.
pub fn invited(name: Str, role: Role = :officer) -> (TestClient, Text) {
  (admin, since) = (signed_in("admin"), checkpoint())
  login = name.lower_ascii().replace(" ", ".")
  admin.send(Server.people.invite(name, "{login}@example.com", role))
  anonymous().send(Server.reset.set_password(mailed_code(login, since), "a-password"))
  (signed_in(login), id_of(admin, login))
}

// Returns the code in the newest mail to them, which starts with that or with a link that ends in
// it.
pub fn mailed_code(name: Str, since: Checkpoint) -> Text {
  to_them: Text = "MAIL {name.lower_ascii()}@example.com"
  expect becomes_true(20s, () => not since.outgoing_calls(to_them).is_empty())
  line = copy last_as_reply(since.outgoing_calls(to_them)).body.lines()[0]
  Text(line.cut('#').1 else line)
}

pub fn id_of(staff: TestClient, name: Str) -> Text { copy listed(staff, name).id }

// Someone's row under People.
pub fn listed(staff: TestClient, name: Str) -> Person {
  everyone = staff.send(Server.people.list())
  copy (everyone.first_where(it => it.email == "{name}@example.com") else panic("not listed"))
}

// ## Units to start from

// Sam is a supervisor, and Ann and Bo are officers.
pub data Week { sam: TestClient, ann: TestClient, ann_id: Text, bo: TestClient, bo_id: Text }

// Sam has just published 06:00–14:00 for Ann and Bo from Tuesday the 2nd to Saturday the 6th, which
// has earned each of them 20 hours.
pub fn week_of_earlies() -> Week {
  (sam, (ann, ann_id), (bo, bo_id)) = (invited("Sam", :supervisor).0, invited("Ann"), invited("Bo"))
  for day in 2..=6 {
    for id in [copy ann_id, copy bo_id] { plan(sam, id, day, hours(6, 14)) }
  }

  expect publish_draft(sam) == 2 * 20 * 60
  Week { sam, ann, ann_id, bo, bo_id }
}

// The week of earlies, once Sam has granted Ann that much of Friday the 5th.
pub fn friday_off(portion: Portion) -> Week {
  week = week_of_earlies()
  ask_for(week.ann, 5, portion)
  grant_to(week.sam, week.ann_id, 5)
  week
}

// ## Planning and publishing

pub fn cell_of(planner: TestClient, officer_id: Str, day: Int) -> Cell {
  week = planner.send(Server.board.week(march(day)))
  row = week.rows.first_where(it => it.id == officer_id) else panic("they aren't on the board")
  copy row.cells[march(day).weekday() - 1]
}

// Drafts a shift, or a day off, for that day of March.
pub fn plan(planner: TestClient, officer_id: Str, day: Int, shift: Shift?) {
  planner.send(Server.planning.set(Seen.of(cell_of(planner, officer_id, day).slot), shift))
}

pub fn quote_of(planner: TestClient, through: Date? = none) -> Quote {
  copy planner.send(Server.review.current(through)).quote
}

// Publishes the draft, and returns what that cost.
pub fn publish_draft(supervisor: TestClient, reason: Reason = "", through: Date? = none) -> Int {
  quote = quote_of(supervisor, through)
  supervisor.send(Server.review.publish(Seen.of(quote), reason))
  quote.minutes
}

// Publishes that one change, and returns what it cost.
pub fn change_hours(supervisor: TestClient, id: Str, day: Int, shift: Shift?) -> Int {
  plan(supervisor, id, day, shift)
  publish_draft(supervisor)
}

pub fn edit_policy(admin: TestClient, make_edit: fn(edit policy.Terms)) {
  saved = copy admin.send(Server.policy.current()).terms
  var edited = copy saved
  make_edit(edit edited)
  _ = admin.send(Server.policy.change(Edit.of(saved, edited)))
}

// ## Time off

pub fn own_duty(day: Int, shift: Shift = hours(6, 14)) -> Seen<OwnDuty> {
  Seen.of(OwnDuty { day: march(day), shift })
}

// Asks for time off from that day's duty, which they were shown as `shift`.
pub fn ask_for(
  officer: TestClient,
  day: Int,
  portion: Portion = :all,
  shift: Shift = hours(6, 14),
) {
  officer.send(Server.requests.ask(own_duty(day, shift), portion))
}

pub fn grant_to(supervisor: TestClient, id: Str, day: Int, number: Int = 1, moves: Int = 0) {
  supervisor.send(Server.decisions.grant(id, march(day), number, moves, ""))
}

// What a recall from that day's time off would be agreed on.
pub fn terms_of(supervisor: TestClient, id: Str, day: Int, number: Int = 1) -> Seen<recall.Terms> {
  Seen.of(supervisor.send(Server.recall.offer(id, march(day), number)).terms)
}

// Each request's day of the month, and what became of it.
pub fn fates(reader: TestClient, id: Str) -> List<(Int, Status)> {
  reader.send(Server.requests.list(id)).map(it => (Int(it.day.day), it.status))
}

pub fn account_for(reader: TestClient, id: Str) -> Account {
  reader.send(Server.compensation.account(id))
}

// What they have earned, taken and left, in whole hours.
pub fn totals(reader: TestClient, id: Str) -> [Int; 3] {
  account = account_for(reader, id)
  expect account.earned % 60 == 0 and account.taken % 60 == 0
  [account.earned / 60, account.taken / 60, account.left / 60]
}

// ## The page

pub fn sign_in_by_form(tab: BrowserTab, name: Str, password: Str) {
  tab.type("Email", "{name}@example.com")
  tab.type("Password", password)
  tab.click("Sign in")
}

// What a day's button shows, piece by piece.
pub fn day_on(tab: BrowserTab, label: Str) -> List<Text> {
  tab.texts(css("[aria-label='{label}'] :is(strong, .muted, .time-off, .post, .change > *, .flag)"))
}

// What each request's row shows, piece by piece.
pub fn requests_on(tab: BrowserTab) -> List<Text> {
  tab.texts(css(".requests :is(span, small, strong, button)"))
}
