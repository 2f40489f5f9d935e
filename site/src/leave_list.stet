// The time off that's been recorded for an officer, with a supervisor's buttons to record it.
import icons { Icon }
import widgets/dialog
import ../../share/words
import ../../src/leave { ShownLeave }
import ./layout { Field }

pub view LeaveList(officer_id: Text, recorded: List<ShownLeave>, may_record: Bool) {
  var is_recording = false

  <section>
    <header>
      <h2>"Recorded"</h2>
      if may_record {
        <button on.click={@is_recording = true}><Icon name={icons.plus}/>"Record time off"</button>
      }
    </header>
    if recorded.is_empty() { <p class="muted">"None has been recorded yet."</p> }
    <ul class="list leave">
      for row in recorded {
        <LeaveRow officer_id={officer_id} row={row} may_record={may_record}/>
      }
    </ul>
  </section>
  if @is_recording {
    <RecordDialog officer_id={officer_id} on.close={@is_recording = false}/>
  }
}

view LeaveRow(officer_id: Text, row: ShownLeave, may_record: Bool) {
  live day = "{words.day(row.day)} {row.day.year}"

  fn strike_out() {
    if await dialog.confirm(
      "Give back the {words.minutes(row.minutes)} taken on {@day}?",
      accept: "Strike it out",
    ) {
      await Server.leave.strike_out(officer_id, row.number)
    }
  }

  <li>
    <div><span>{@day}</span><small>"Recorded by {row.recorder}"</small></div>
    if row.is_struck_out {
      <span class="badge">"Struck out"</span>
      <del class="muted">{words.minutes(row.minutes)}</del>
    } else {
      if may_record {
        <button class="ghost small" aria-label="Strike out {@day}" on.click={await strike_out()}>
          "Strike out"
        </button>
      }
      <strong>{words.minutes(row.minutes)}</strong>
    }
  </li>
}

view RecordDialog(officer_id: Text, on.close) {
  <dialog.Dialog aria-label="Time off taken" on.close={on.close()}>
    <h2>"Time off taken"</h2>
    <form
      on.submit={
        await Server.leave.record(officer_id, form)
        await on.close()
      }
    >
      <Field label="Day" name="day" type="date" required/>
      <div class="pair">
        <Field label="Hours" name="hours" inputmode="numeric" value="0" required/>
        <Field label="Minutes" name="minutes" inputmode="numeric" value="0" required/>
      </div>
      <p class="muted">
        "This is for a duty that has started. It comes off their balance, and doesn't change the roster."
      </p>
      <footer>
        <button type="button" on.click={on.close()}>"Cancel"</button>
        <button class="primary">"Record"</button>
      </footer>
    </form>
  </dialog.Dialog>
}
