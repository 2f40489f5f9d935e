// An officer's next duty, what has changed, and their next four weeks.
import icons { Icon }
import time { Date }
import ../../share/words
import ../../src/bulletins { ShownBulletin }
import ../../src/my_duties { Day, NextDuty, Schedule }
import ../../src/requests { OwnDuty }
import ./ask_dialog { AskDialog }
import ./bulletin_card { BulletinCard }
import ./layout { Shell }
import ./shifts { Hours }

view DutiesScreen(from: Date? = none) at "/duties" in Shell {
  live schedule = await Server.my_duties.schedule(from)
  live unseen = await Server.my_duties.unseen()
  live totals = await Server.my_duties.balance()
  live first = @schedule.days.first()?.date else @schedule.today
  live last = @schedule.days.last()?.date else @schedule.today
  live changed_days = @unseen.flat_map(bulletin => bulletin.changes.map(change => change.day))
  var asking: Date? = none

  <title>"My duties"</title>
  <h1>"My duties"</h1>
  <dl class="stats">
    <Next next={@schedule.next}/>
    <div class="balance">
      <dt>"Time off left to take"</dt>
      <dd>{words.minutes(@totals.left)}</dd>
      <dd><a href="/time-off/{@totals.id}">"See your requests, and how it was earned"</a></dd>
    </div>
  </dl>
  if not @unseen.is_empty() { <News unseen={@unseen}/> }
  <section>
    <header>
      <h2>{words.period(@first, @last)}</h2>
      <div class="row">
        <a
          class="button icon"
          href="/duties?from={@first.plus_days(-28) else @first}"
          aria-label="Earlier"
        >
          <Icon name={icons.chevron_left}/>
        </a>
        <a class="button" href="/duties">"Today"</a>
        <a
          class="button icon"
          href="/duties?from={@first.plus_days(28) else @first}"
          aria-label="Later"
        >
          <Icon name={icons.chevron_right}/>
        </a>
      </div>
    </header>
    <ol class="calendar">
      for day in @schedule.days {
        <DayTile
          day={day}
          schedule={@schedule}
          is_changed={@changed_days.has(day.date)}
          on.ask={@asking = day.date}
        />
      }
    </ol>
  </section>
  if @schedule.days.first_where(it => it.date == @asking) is some(day)
      and day.shift is some(shift) {
    <AskDialog
      key={day.date}
      duty={OwnDuty { day: day.date, shift }}
      length={day.minutes}
      left={@totals.left}
      asked={@schedule.asked}
      on.close={@asking = none}
    />
  }
}

view Next(next: NextDuty?) {
  <div class="next">
    if next is some(duty) {
      <dt>
        if duty.is_off_now {
          "On time off now"
        } else if duty.has_started {
          "On duty now"
        } else {
          "Next duty"
        }
      </dt>
      <dd>{words.day(duty.date)}</dd>
      <dd class="has-post">{shifts.describe_work(duty.shift, duty.time_off)}</dd>
      if duty.time_off is some(time_off) { <dd>"Off {time_off.hours}"</dd> }
    } else {
      <dt>"Next duty"</dt>
      <dd>"None published"</dd>
    }
  </div>
}

view News(unseen: List<ShownBulletin>) {
  <section>
    <header>
      <h2>"Your roster has changed"</h2>
      if unseen.first() is some(newest) {
        <button class="primary" on.click={await Server.my_duties.mark_seen(newest.number)}>
          <Icon name={icons.check}/>
          "I've seen this"
        </button>
      }
    </header>
    for bulletin in unseen { <BulletinCard bulletin={bulletin}/> }
  </section>
}

view DayTile(day: Day, schedule: Schedule, is_changed: Bool, on.ask) {
  live is_beyond =
    day.date >= schedule.today and not (schedule.last_duty is some(last) and day.date <= last)

  <li
    class={shifts.day_tone(day.shift, day.time_off)}
    class.past={day.date < schedule.today}
    class.beyond={@is_beyond}
    aria-current={if day.date == schedule.today { "date" }}
  >
    <time datetime="{day.date}">{words.day(day.date)}</time>
    if day.shift is some(shift) {
      <Hours shift={shift} granted={day.time_off}/>
      if not shift.post.is_blank() { <small>{shift.post}</small> }
    } else {
      <span class="muted">
        if @is_beyond { "No duty yet" } else { "Off" }
      </span>
    }
    if day.is_asked_for { <small class="asked muted">"Time off asked for"</small> }
    if day.may_ask {
      <button
        class="link ask"
        aria-label="Ask for time off on {words.day(day.date)}"
        on.click={on.ask()}
      >
        "Ask for time off"
      </button>
    }
    if is_changed { <span class="badge warning">"Changed"</span> }
  </li>
}
