// The admin's form for the scale, the minimum rest and the time zone.
import editing { Draft }
import icons { Icon }
import text_search
import widgets/combobox { Combobox }
import widgets/dialog
import ../../src/policy { Terms }
import ./layout { Field }

pub view PolicyDialog(terms: Terms, on.close) {
  var draft = Draft.of(terms)

  <dialog.Dialog aria-label="Rules" on.close={on.close()}>
    <h2>"Rules"</h2>
    <form
      edits={edit @draft}
      key={1}
      on.submit={
        await Server.policy.change(form)
        await on.close()
      }
    >
      <Field label="Minimum rest, in hours" type="number" value={edit @draft.rest_hours} required/>
      <ZoneField zone={edit @draft.zone}/>
      <fieldset class="stack">
        <legend>"The scale, shortest notice first"</legend>
        for i, _ in @draft.scale key i {
          <div class="band-row">
            "Under"
            <input aria-label="Hours in band {i + 1}" value={edit @draft.scale[i].under_hours}/>
            "hours earns"
            <input aria-label="Percent in band {i + 1}" value={edit @draft.scale[i].percent}/>
            "%"
            <button
              type="button"
              class="ghost icon small end"
              aria-label="Remove band {i + 1}"
              on.click={_ = @draft.scale.remove(i)}
            >
              <Icon name={icons.x}/>
            </button>
          </div>
        }
        <button type="button" class="small" on.click={_ = @draft.scale.add()}>"Add a band"</button>
      </fieldset>
      <p class="muted">"A new scale applies from now on. What's been earned doesn't change."</p>
      <footer>
        <button type="button" on.click={on.close()}>"Cancel"</button>
        <button class="primary">"Save"</button>
      </footer>
    </form>
  </dialog.Dialog>
}

view ZoneField(edit zone: Draft<Text>) {
  live names = Server.policy.zones()
  live matches = (@names else []).filter(name => text_search.contains(name, @zone.text()))

  <label>
    "Time zone"
    <Combobox
      aria-label="Time zone"
      text={@zone.text()}
      options={@matches}
      on.input={@zone.set(value)}
      on.pick={@zone.set(value)}
    >
      view row(name) { "{name}" }
    </Combobox>
    <small>"Choose this first. It's fixed once there's a duty."</small>
  </label>
}
