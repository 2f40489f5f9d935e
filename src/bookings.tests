// What becomes of a waiting request when new hours are published for its duty.
import server/scenarios { TestClient, checkpoint, wait }
import ../share/shift { Shift }
import ./compensation { account_for }
import ./decisions { grant_to, totals }
import ./duty { hours, march }
import ./leave { Week, week_of_earlies }
import ./main { play }
import ./planning { plan }
import ./requests { Portion, ask_for, fates }
import ./review { publish_draft }

with scenarios

// Publishes that one change, and returns what it cost.
pub fn change_hours(supervisor: TestClient, id: Str, day: Int, shift: Shift?) -> Int {
  plan(supervisor, id, day, shift)
  publish_draft(supervisor)
}

// The hours and the minutes of each of their requests that's waiting.
fn waiting_for(reader: TestClient, id: Str) -> List<(Text, Int)> {
  reader.send(Server.requests.list(id))
    .filter(it => it.status is :waiting)
    .map(it => (it.time_off.hours, it.time_off.minutes))
}

test "a request for the whole duty, however it was entered, becomes all of the new one" {
  play(() => {
    Week { sam, ann, ann_id, .. } = week_of_earlies()
    ask_for(ann, 4, each(Portion.all, :first(480), :last(480)))
    expect change_hours(sam, ann_id, 4, hours(6, 16)) == 60
    expect waiting_for(ann, ann_id) == [("06:00–16:00", 600)]
    grant_to(sam, ann_id, 4, moves: 1)
    expect totals(ann, ann_id) == [21, 10, 11]
  })
}

test "a part is all of a duty that's no longer than it, and is that part again once it fits" {
  play(() => {
    Week { sam, ann, ann_id, .. } = week_of_earlies()
    (portion, part) = each((Portion.last(180), "13:00–16:00"), (:first(180), "06:00–09:00"))
    ask_for(ann, 5, portion)
    end = each(8, 9)
    _ = change_hours(sam, ann_id, 5, hours(6, end))
    expect waiting_for(ann, ann_id) == [("06:00–0{end}:00", (end - 6) * 60)]
    _ = change_hours(sam, ann_id, 5, hours(6, 16))
    expect waiting_for(ann, ann_id) == [(part, 180)]
  })
}

test "a request that grows beyond what's left stops no publication, but can't be granted" {
  play(() => {
    Week { sam, ann, ann_id, .. } = week_of_earlies()
    for day in [3, 4] {
      ask_for(ann, day)
      grant_to(sam, ann_id, day)
    }

    _ = change_hours(sam, ann_id, 6, hours(6, 10))
    ann.send(Server.requests.ask(requests.own_duty(6, hours(6, 10)), :all))
    expect change_hours(sam, ann_id, 6, hours(6, 14)) == 60
    expect waiting_for(ann, ann_id) == [("06:00–14:00", 480)]
    expect grant_to(sam, ann_id, 6, moves: 1) fails e
      and e.message == "Ann has only 6 h left to take."
  })
}

test "a waiting request alters no price, and brings no more mail" {
  (shift, price) = each<(Shift?, Int)>((hours(7, 15), 15), (hours(6, 7), 105), (none, 120))
  play(() => {
    Week { sam, ann, ann_id, .. } = week_of_earlies()
    if each<Portion?>(none, :all, :first(180)) is some(portion) { ask_for(ann, 5, portion) }
    wait(1m)
    since = checkpoint()
    expect change_hours(sam, ann_id, 5, shift) == price
    expect account_for(ann, ann_id).left == 20 * 60 + price
    wait(1m)
    expect since.outgoing_calls("MAIL").size == 1
  })
}

test "new hours still end granted time off, and a cancellation lapses a request for good" {
  play(() => {
    Week { sam, ann, ann_id, .. } = week_of_earlies()
    for day in [4, 3] { ask_for(ann, day) }
    grant_to(sam, ann_id, 4)
    plan(sam, ann_id, 3, none)
    _ = change_hours(sam, ann_id, 4, hours(7, 15))
    expect fates(ann, ann_id) == [(4, :ended), (3, :lapsed)] and totals(ann, ann_id)[2] == 28
    _ = change_hours(sam, ann_id, 3, each(hours(6, 14), hours(7, 15)))
    expect fates(ann, ann_id) == [(4, :ended), (3, :lapsed)]
  })
}
