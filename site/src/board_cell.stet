// One officer's day on the board.
import icons { Icon }
import ../../share/words
import ../../src/board { Cell }
import ./shifts { Hours }

pub view DayButton(name: Str, cell: Cell, on.click) {
  live slot = cell.slot
  live is_changed = @slot.planned != @slot.published
  live granted = if cell.ends_time_off { none } else { cell.time_off }

  // A drafted change can still be undone once its day is locked.
  <button
    class="plain day-button {shifts.day_tone(@slot.planned, @granted)}"
    class.changed={@is_changed}
    class.flagged={cell.obstacle is not none or not cell.short_rests.is_empty()}
    aria-label="{name}, {words.day(@slot.day)}"
    aria-description={shifts.describe_work(@slot.planned, @granted)}
    disabled={cell.is_locked and not @is_changed}
    on.click={await on.click()}
  >
    if @slot.planned is some(shift) {
      <Hours shift={shift} granted={@granted}/>
      if not shift.post.is_blank() { <small class="post">{shift.post}</small> }
    } else {
      <span class="muted">"Off"</span>
    }
    if @is_changed {
      <small class="change">
        if @slot.published is some(was) {
          <del class="hours">{words.hours(was)}</del>
        } else {
          <span>"New"</span>
        }
        if cell.minutes > 0 { <b class="hours">"+{words.minutes(cell.minutes)}"</b> }
      </small>
    }
    if cell.ends_time_off and cell.time_off is some(time_off) {
      <Flag class="caution">"Ends {words.minutes(time_off.minutes)} off"</Flag>
    }
    if cell.obstacle is not none { <Flag>"Can't publish"</Flag> }
    for rest in cell.short_rests.filter(it => it.later_day == @slot.day) key rest.earlier_day {
      <Flag>
        if rest.minutes < 0 { "Overlaps" } else { "{words.minutes(rest.minutes)} rest" }
      </Flag>
    }
  </button>
}

view Flag(children: view(), ...small) {
  <small class="flag" ...><Icon name={icons.triangle_alert}/>children()</small>
}
