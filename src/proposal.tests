// Plays random edits, waits and publications against the real server and a plain model, which
// counts in whole hours from the start of 1 March and shares no code with it.
import server/scenarios { TestClient, wait }
import ./account { signed_in }
import ./compensation { account_for }
import ./duty { hours, march }
import ./main { play }
import ./my_duties
import ./people { invited }
import ./planning { plan }
import ./review { publish_draft }

type Officer = Int where 0 <= it <= 1
type Day = Int where 2 <= it <= 5
type Hour = Int where 0 <= it <= 23
type Length = Int where 1 <= it <= 23

type Step =
  | work(Officer, Day, Hour, Length)
  | day_off(Officer, Day)
  | publish_through(Day)
  | pass(Length)

// A duty is the list of hours that it covers, and a day off is an empty one.
type Roster = Map<(Int, Int), List<Int>>

// A scene begins a moment after 09:00, so the hour `now` has always started.
type Model { now: Int = 9, told: Roster = Map(), draft: Roster = Map(), earned: List<Int> = [0, 0] }

fn on(roster: Roster, officer: Int, day: Int) -> List<Int> { roster.get((officer, day)) else [] }

fn Model.plan(edit self, officer: Int, day: Int, duty: List<Int>) -> Bool {
  was = on(@told, officer, day)
  if was != duty and (was + duty).any(hour => hour <= @now) { return false }
  @draft[(officer, day)] = duty
  true
}

fn Model.publish(edit self, through: Int) -> Bool {
  var told = copy @told, earned = copy @earned, changes = 0
  for (officer, day), duty in @draft {
    was = on(@told, officer, day)
    if day > through or was == duty { continue }
    notice = ((was + duty).min() else panic("one of them is a duty")) - @now
    if notice <= 0 { return false }
    disturbed = max(was.count(hour => not duty.has(hour)), duty.count(hour => not was.has(hour)))
    earned[officer] += disturbed * if notice <= 24 { 60 } else if notice <= 72 { 30 } else { 15 }
    told[(officer, day)] = duty
    changes += 1
  }

  if changes == 0 or not is_rested(told) { return false }
  (@told, @earned) = (told, earned)
  true
}

fn is_rested(roster: Roster) -> Bool {
  roster.all((one, duty) => roster.all((other, its_duty) => {
    one == other or one.0 != other.0 or duty.all(hour => its_duty.all(it => (hour - it).abs() > 11))
  }))
}

fn take_step(edit model: Model, admin: TestClient, ids: [Text], step: Step) {
  match step {
    :work(officer, day, start, length) => {
      is_allowed = model.plan(officer, day, List.filled_by(length, i => (day - 1) * 24 + start + i))
      expect is_allowed
        != (plan(admin, ids[officer], day, hours(start, start + length)) fails e
          and e.kind is :invalid)
    }
    :day_off(officer, day) => {
      expect model.plan(officer, day, [])
        != (plan(admin, ids[officer], day, none) fails e and e.kind is :invalid)
    }
    :publish_through(day) => {
      expect model.publish(day)
        != (publish_draft(admin, through: march(day)) fails e and e.kind is :invalid)
    }
    :pass(length) => {
      wait(1h * length)
      model.now += length
    }
  }
}

test "officers are told and paid just what a plain model says" (steps: [Step; 24]) with scenarios {
  set_time_limit(5m)
  play(() => {
    (admin, officers) = (signed_in("admin"), [invited("ann"), invited("bo")])
    var model = Model {}
    for step in steps { take_step(edit model, admin, officers.map(it => it.1), step) }

    for number, (officer, id) in officers {
      expect account_for(officer, id).earned == model.earned[number]
      for day in officer.send(Server.my_duties.schedule(march(1))).days {
        duty = on(model.told, number, day.date.day)
        expect day.shift == duty.first().map(start => hours(start, start + duty.size))
      }
    }
  })
}
