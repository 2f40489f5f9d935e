// The admin's form for the scale, the minimum rest and the time zone.
import editing { Draft }
import icons { Icon }
import text_search
import widgets/combobox { Combobox }
import widgets/dialog
import ../../share/scale { warning_hours }
import ../../src/policy { Current }
import ./layout { Field }

pub view PolicyDialog(current: Current, on.close) {
  var draft = Draft.of(current.terms)

  <dialog.Dialog aria-label="Rules" on.close={on.close()}>
    <h2>"Rules"</h2>
    <form
      edits={edit @draft}
      key={1}
      on.submit={
        await Server.policy.change(form)
        await on.close()
      }
    >
      <Field label="Minimum rest, in hours" type="number" value={edit @draft.rest_hours} required/>
      <ZoneField zone={edit @draft.zone}/>
      <fieldset class="stack">
        <legend>"The scale, shortest notice first"</legend>
        for i, _ in @draft.scale key i {
          <div class="band-row">
            "Under"
            <input aria-label="Hours in band {i + 1}" value={edit @draft.scale[i].under_hours}/>
            "hours earns"
            <input aria-label="Percent in band {i + 1}" value={edit @draft.scale[i].percent}/>
            "%"
            <button
              type="button"
              class="ghost icon small end"
              aria-label="Remove band {i + 1}"
              on.click={_ = @draft.scale.remove(i)}
            >
              <Icon name={icons.x}/>
            </button>
          </div>
        }
        <button type="button" class="small" on.click={_ = @draft.scale.add()}>"Add a band"</button>
      </fieldset>
      <p class="alert" class.warning={current.would_wait}>{timing(current)}</p>
      <footer>
        <button type="button" on.click={on.close()}>"Cancel"</button>
        <button class="primary">"Save"</button>
      </footer>
    </form>
  </dialog.Dialog>
}

fn timing(current: Current) -> Text {
  if not current.would_wait {
    return "Nothing has been published yet, so a new scale applies at once. After the first publication, one waits {warning_hours} hours."
  }

  usual: Text = "A new scale waits {warning_hours} hours from when you save it. The minimum rest and the time zone apply at once."
  waiting = current.waiting else return usual
  "{usual} This form began with the scale that's waiting until {waiting.applies}. Leave that as it is to keep its time, or enter the scale in force to withdraw it."
}

view ZoneField(edit zone: Draft<Text>) {
  live names = Server.policy.zones()
  live matches = (@names else []).filter(name => text_search.contains(name, @zone.text()))

  <label>
    "Time zone"
    <Combobox
      aria-label="Time zone"
      text={@zone.text()}
      options={@matches}
      on.input={@zone.set(value)}
      on.pick={@zone.set(value)}
    >
      view row(name) { "{name}" }
    </Combobox>
    <small>"Choose this first. It's fixed once there's a duty."</small>
  </label>
}
