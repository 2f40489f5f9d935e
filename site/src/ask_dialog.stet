// The dialog in which someone asks for time off from one of their duties.
import calls
import widgets/dialog
import widgets/toasts
import ../../share/words
import ../../src/leave
import ../../src/requests { OwnDuty, Portion }
import ./layout { Field }
import ./shifts

type Part = all | first | last
type Hours = Size where it >= 0, "Enter a whole number of hours."

fn allowance(left: Int, asked: Int) -> Text {
  has = "You have {words.minutes(left)} left"
  if asked == 0 { return "{has}." }
  more = if asked < left {
    "and can ask for {words.minutes(left - asked)} more"
  } else {
    "but can't ask for more"
  }

  "{has}, {more}, since {words.minutes(asked)} is waiting."
}

// `length` is how many minutes the duty really lasts, `left` is how many they have to take, and
// `asked` is how many their waiting requests are for.
pub view AskDialog(duty: OwnDuty, length: Int, left: Int, asked: Int, on.close) {
  live decision = calls.deciding_on(duty)
  var part = Part.all
  var hours: Hours? = 0
  var minutes: leave.Minutes? = 0

  fn ask() {
    count = (@hours else 0) * 60 + (@minutes else 0)
    portion: Portion = match @part {
      :all => :all
      :first => :first(count)
      :last => :last(count)
    }

    await Server.requests.ask(@decision.seen, portion)
    toasts.show("You'll be emailed when a supervisor answers.", kind: :success)
    await on.close()
  }

  <dialog.Dialog aria-label="Ask for time off" on.close={on.close()}>
    <hgroup>
      <h2>"Time off on {words.day(duty.day)}"</h2>
      <p class="has-post">"Your duty is {shifts.describe(duty.shift)}."</p>
    </hgroup>
    <form on.submit={await ask()}>
      <label>
        "How much"
        <select value={edit @part}>
          <option value="all">"All of it ({words.minutes(length)})"</option>
          <option value="first">"The first part"</option>
          <option value="last">"The last part"</option>
        </select>
      </label>
      if @part is not :all {
        <div class="pair">
          <Field label="Hours" inputmode="numeric" value={edit @hours} required/>
          <Field label="Minutes" inputmode="numeric" value={edit @minutes} required/>
        </div>
      }
      <p class="muted">"{allowance(left, asked)} It's taken once it's granted."</p>
      <footer>
        <button type="button" on.click={on.close()}>"Cancel"</button>
        <button class="primary">"Ask"</button>
      </footer>
    </form>
  </dialog.Dialog>
}
