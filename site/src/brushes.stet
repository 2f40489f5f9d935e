// What a click on the board does: open the day's editor, or paint the day with a usual shift.
import editing { Draft }
import icons { Icon }
import widgets/dialog
import ../../share/shift { Pattern, Patterns }
import ../../src/planning
import ./shifts

pub type Brush = editor | pattern(Pattern) | day_off

pub view Brushes(patterns: Patterns, edit brush: Brush) {
  var is_editing = false

  <div class="choices" role="group" aria-label="What a click on a day does">
    <button aria-pressed={@brush is :editor} on.click={@brush = :editor}>
      <Icon name={icons.mouse_pointer_2}/>
      "Open a day"
    </button>
    <span class="muted or-paint">"or paint with"</span>
    for i, pattern in patterns key i {
      <PatternButton
        pattern={pattern}
        aria-pressed={@brush == :pattern(pattern)}
        on.click={@brush = :pattern(pattern)}
      />
    }
    <button aria-pressed={@brush is :day_off} on.click={@brush = :day_off}>"Day off"</button>
    <button
      class="ghost icon"
      aria-label="Edit the usual shifts"
      data-tip="Edit the usual shifts"
      on.click={(@is_editing, @brush) = (true, :editor)}
    >
      <Icon name={icons.settings_2}/>
    </button>
  </div>
  if @is_editing {
    <PatternsDialog patterns={patterns} on.close={@is_editing = false}/>
  }
}

pub view PatternButton(pattern: Pattern, ...button) {
  <button
    type="button"
    class={shifts.tone(pattern.shift)}
    data-tip={shifts.describe(pattern.shift)}
    ...
  >
    {pattern.name}
  </button>
}

view PatternsDialog(patterns: Patterns, on.close) {
  var draft = Draft.of(patterns)

  <dialog.Dialog aria-label="Usual shifts" class="patterns" on.close={on.close()}>
    <hgroup>
      <h2>"Usual shifts"</h2>
      <p>"These only save typing. Changing one doesn't move any duty."</p>
    </hgroup>
    <form
      edits={edit @draft}
      key={1}
      on.submit={
        await Server.planning.set_patterns(form)
        await on.close()
      }
    >
      for i, _ in @draft key i {
        <PatternFields number={i + 1} pattern={edit @draft[i]} on.remove={_ = @draft.remove(i)}/>
      }
      <footer>
        <button type="button" class="ghost" on.click={_ = @draft.add()}>"Add a shift"</button>
        <button type="button" class="end" on.click={on.close()}>"Cancel"</button>
        <button class="primary">"Save"</button>
      </footer>
    </form>
  </dialog.Dialog>
}

view PatternFields(number: Int, edit pattern: Draft<Pattern>, on.remove) {
  <div class="pattern-row">
    <div>
      <input aria-label="Name of shift {number}" placeholder="Name" value={edit @pattern.name}/>
    </div>
    <div>
      <input aria-label="Start of shift {number}" type="time" value={edit @pattern.shift.start}/>
    </div>
    <div>
      <input aria-label="End of shift {number}" type="time" value={edit @pattern.shift.end}/>
    </div>
    <div>
      <input
        aria-label="Post of shift {number}"
        placeholder="Any post"
        value={edit @pattern.shift.post}
      />
    </div>
    <button
      type="button"
      class="ghost icon"
      aria-label="Remove shift {number}"
      on.click={on.remove()}
    >
      <Icon name={icons.x}/>
    </button>
  </div>
}
