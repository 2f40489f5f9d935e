// The requests for time off that are waiting, with a supervisor's buttons to answer them.
import extra/data_table
import widgets/dialog
import ../../share/words
import ../../src/account { Me }
import ../../src/decisions
import ../../src/waiting { Queue, Row }
import ./layout { Field }

table Verdict | verb: Str {
  grant       | "Grant"
  decline     | "Decline"
}

pub view WaitingTable(queue: Queue, leavers: List<Text>, me: Me) {
  live columns = [
    data_table.column("name", "Officer", sortable: false, cell_class: "wrap"),
    data_table.column("day", "Day", sortable: false),
    data_table.column("hours", "Asks for", sortable: false),
    data_table.column("left", "Time left", sortable: false),
    data_table.column("on_duty", "That day", has_data: false),
    data_table.actions_column("Answer", width: 170),
  ].filter(column => not column.is_actions or me.may.has(:decide_time_off))
  live table =
    data_table.table(queue.rows, row => "{row.officer_id} {row.day} {row.number}", @columns)
  var answering: (Row, Verdict)? = none

  <section class="waiting">
    <h2>"Waiting requests"</h2>
    if queue.rows.is_empty() {
      <p class="muted">"No requests are waiting."</p>
    } else {
      <data_table.Table table={@table} label="Waiting requests">
        view cell(row, field) {
          match field {
            "name" => <a href="/time-off/{row.officer_id}">{row.name}</a>
            "day" => <a href="/roster?week={row.day}">{words.day(row.day)}</a>
            "hours" => "{row.hours} ({words.minutes(row.minutes)})"
            "left" => <span class.danger={row.left < row.minutes}>{words.minutes(row.left)}</span>
            "on_duty" => if queue.headcounts.first_where(it => it.day == row.day) is some(count) {
              "{count.rostered + count.others.count(id => not leavers.has(id))} on duty"
            }
            else => if row.officer_id == me.id {
              <small class="muted">"Your own"</small>
            } else {
              for verdict in Verdict.all {
                <button
                  class="outlined small"
                  aria-label="{verdict.verb} {row.name}, {words.day(row.day)}"
                  on.click={@answering = (row, verdict)}
                >
                  {verdict.verb}
                </button>
              }
            }
          }
        }
      </data_table.Table>
      <data_table.Footer table={@table}/>
    }
  </section>
  if @answering is some((row, verdict)) {
    <AnswerDialog
      key={(row.officer_id, row.day, row.number)}
      row={row}
      verdict={verdict}
      on.close={@answering = none}
    />
  }
}

// `row` is as it was when they chose it, so that its hours can't change while they type a reason.
view AnswerDialog(row: Row, verdict: Verdict, on.close) {
  fn answer(reason: decisions.Reason) {
    Row { officer_id, day, number, moves, .. } = row
    match verdict {
      :grant => await Server.decisions.grant(officer_id, day, number, moves, reason)
      :decline => await Server.decisions.decline(officer_id, day, number, moves, reason)
    }

    await on.close()
  }

  <dialog.Dialog aria-label="Answer a request" on.close={on.close()}>
    <hgroup>
      <h2>"{row.name}, {words.day(row.day)}"</h2>
      <p>"Asks for {row.hours} off, which is {words.minutes(row.minutes)}."</p>
    </hgroup>
    <form on.submit={await answer(form)}>
      <Field label="Reason, if any, which they will see" name="reason" autocomplete="off"/>
      <footer>
        <button type="button" on.click={on.close()}>"Cancel"</button>
        <button class="primary">"{verdict.verb} it"</button>
      </footer>
    </form>
  </dialog.Dialog>
}
