// The dialog for one officer's day, which prices an edit as it's typed.
import calls { Seen }
import time { TimeOfDay }
import widgets/dialog
import widgets/menus
import ../../share/shift { Pattern, Shift }
import ../../share/words
import ../../src/board { Row, Week }
import ../../src/draft { Slot }
import ../../src/planning
import ./brushes { PatternButton }
import ./layout { Field }
import ./price_box { PriceBox }
import ./shifts

pub view DayEditor(row: Row, at: Size, week: Week, on.close) {
  live slot = row.cells[at].slot
  live decision = calls.deciding_on(@slot)
  live colleagues = week.rows.filter(other => {
    other.is_rostered
      and not other.cells[at].is_locked
      and other.cells[at].slot.planned != @slot.planned
  })

  var is_off = false
  var start: TimeOfDay? = @slot.planned?.start
  var end: TimeOfDay? = @slot.planned?.end
  var post: Text = @slot.planned?.post else ""
  live typed = shift_of(@start, @end, @post)

  fn fill_in(pattern: Pattern) {
    (@is_off, @start, @end) = (false, pattern.shift.start, pattern.shift.end)
    if not pattern.shift.post.is_blank() { @post = pattern.shift.post }
  }

  fn save(shift: Shift?) {
    await Server.planning.set(@decision.seen, shift)
    await on.close()
  }

  fn swap_with(other: Slot) {
    // allow(unchecked-edit): the menu shows the colleague's duty as it is when it's picked.
    await Server.planning.swap(@decision.seen, Seen.of(other))
    await on.close()
  }

  <dialog.Dialog aria-label="Edit a day" class="day-editor" on.close={on.close()}>
    <hgroup>
      <h2>"{row.name}, {words.day(@slot.day)}"</h2>
      <p class="has-post">"Last told: {shifts.describe(@slot.published)}"</p>
      if row.cells[at].time_off is some(time_off) {
        <p>"Has {time_off.hours} off. " <a href="/time-off/{row.id}">"See their time off"</a></p>
      }
    </hgroup>
    <form
      on.submit={
        if not @is_off and @typed is none {
          fail calls.invalid("Enter a start and a different end.")
        }
        await save(if @is_off { none } else { @typed })
      }
    >
      <div class="choices" role="group" aria-label="Usual shifts">
        for i, pattern in week.patterns key i {
          <PatternButton
            pattern={pattern}
            aria-pressed={
              not @is_off and @start == pattern.shift.start and @end == pattern.shift.end
            }
            on.click={fill_in(pattern)}
          />
        }
        <button type="button" aria-pressed={@is_off} on.click={@is_off = not @is_off}>
          "Day off"
        </button>
      </div>
      if not @is_off {
        <div class="pair">
          <Field label="Starts" type="time" value={edit @start} required/>
          <Field label="Ends" type="time" value={edit @end} required/>
        </div>
        if @typed is some(shift) and shift.is_overnight() {
          <small class="muted">"It ends the next day."</small>
        }
        <Field label="Post" value={edit @post} maxlength="40" placeholder="Response, Custody…"/>
      }
      <div class="preview" role="status">
        if @is_off or @typed is not none {
          <Preview slot={@slot} shift={if @is_off { none } else { @typed }}/>
        } else {
          <p class="alert">"Choose the hours to see what they'd cost."</p>
        }
      </div>
      <footer>
        if @slot.planned != @slot.published {
          <button type="button" class="ghost" on.click={await save(@slot.published)}>
            "Undo change"
          </button>
        }
        if not @colleagues.is_empty() {
          <menus.Menu class="ghost" type="button">
            view label() { "Swap with…" }
            for other in @colleagues {
              <menus.MenuItem on.click={await swap_with(other.cells[at].slot)}>
                <span class="has-post">
                  "{other.name}: {shifts.describe(other.cells[at].slot.planned)}"
                </span>
              </menus.MenuItem>
            }
          </menus.Menu>
        }
        <button type="button" class="end" on.click={on.close()}>"Cancel"</button>
        <button class="primary">"Save to draft"</button>
      </footer>
    </form>
  </dialog.Dialog>
}

fn shift_of(start: TimeOfDay?, end: TimeOfDay?, post: Str) -> Shift? {
  (from, to) = (try shift.ClockTime.of(try start), try shift.ClockTime.of(try end))
  if from == to { return none }
  Shift { start: from, end: to, post: try shift.Post.of(post.trim()) }
}

view Preview(slot: Slot, shift: Shift?) {
  live preview = Server.board.preview(slot.officer_id, slot.day, shift)

  match @preview {
    none => <p class="alert">"Working out the price…"</p>
    some(:refused(reason)) => <p class="alert danger">{reason}</p>
    some(:allowed(allowed)) => {
      if allowed.change is some(change) {
        <PriceBox change={change} condition=" if published now"/>
        if change.time_off is some(time_off) {
          <p class="alert warning">{shifts.ending(time_off)}</p>
        }
      } else {
        <p class="alert">"That's what they were last told, so it costs nothing."</p>
      }
      for rest in allowed.short_rests key rest.later_day {
        <p class="alert danger">{shifts.rest_warning(rest)}</p>
      }
    }
  }
}
