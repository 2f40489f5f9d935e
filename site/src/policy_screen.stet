// The rules that the roster is priced and checked by.
import calls
import icons { Icon }
import widgets/dialog
import ../../share/scale { Band, minutes_off }
import ../../share/words
import ../../src/account
import ../../src/amendments
import ../../src/policy { Waiting }
import ./amendment_list { AmendmentList }
import ./layout { Shell }
import ./policy_form { PolicyDialog }

view PolicyScreen(from: Int? = none) at "/rules" in Shell {
  live current = await Server.policy.current()
  live listing = await Server.amendments.list(from)
  live me = await Server.account.me()
  var is_editing = false

  <title>"Rules"</title>
  <header>
    <hgroup>
      <h1>"Rules"</h1>
      <p>"The less warning an officer gets of a change, the more time off it earns them."</p>
    </hgroup>
    if @me.may.has(:set_policy) {
      <button on.click={@is_editing = true}><Icon name={icons.pencil}/>"Change the rules"</button>
    }
  </header>
  <dl class="stats">
    <div><dt>"Minimum rest between duties"</dt><dd>"{@current.terms.rest_hours} h"</dd></div>
    <div><dt>"Time zone"</dt><dd>{@current.terms.zone}</dd></div>
  </dl>
  <div class="columns">
    <section class="wide">
      <h2>"The scale in force"</h2>
      <ScaleChart label="The scale" scale={@current.in_force}/>
      if @current.waiting is some(waiting) {
        <WaitingScale waiting={waiting} may_withdraw={@me.may.has(:set_policy)}/>
      }
    </section>
    <section><h2>"How a change is priced"</h2><Explanation/></section>
  </div>
  <AmendmentList listing={@listing} is_newest={from is none}/>
  if @is_editing {
    <PolicyDialog current={@current} on.close={@is_editing = false}/>
  }
}

view WaitingScale(waiting: Waiting, may_withdraw: Bool) {
  live decision = calls.deciding_on(waiting)

  fn withdraw() {
    detail = "The scale in force stays. Saving this one again would start its wait afresh."
    if await dialog.confirm("Withdraw the waiting scale?", detail, accept: "Withdraw it") {
      await Server.policy.withdraw_scale(@decision.seen)
    }
  }

  <article class="card stack waiting">
    <div class="row">
      <h3>"A new scale applies from {waiting.applies}"</h3>
      if may_withdraw {
        <button class="end" on.click={await withdraw()}>"Withdraw"</button>
      }
    </div>
    <ScaleChart label="The waiting scale" scale={waiting.scale}/>
    <p class="muted">"It will price what's published from then on."</p>
  </article>
}

view ScaleChart(label: Str, scale: List<Band>) {
  live top_percent = scale.first()?.percent else 1

  <ol class="scale" aria-label={label}>
    for band in scale key band.under_hours {
      <Step
        notice="Under {words.length(1h * band.under_hours)}"
        percent={band.percent}
        top_percent={@top_percent}
      />
    }
    if scale.last() is some(longest) {
      <Step
        notice="{words.length(1h * longest.under_hours)} or more"
        percent={0}
        top_percent={@top_percent}
      />
    }
  </ol>
}

view Step(notice: Str, percent: Int, top_percent: Int) {
  <li>
    <span>{notice}</span>
    <span class="track">
      <span class="bar" style.width="{percent * 100 / top_percent}%"></span>
    </span>
    <strong>"{percent}%"</strong>
    <small class="muted">"8 h earns {words.minutes(minutes_off(8h, percent))}"</small>
  </li>
}

view Explanation() {
  <ul class="explanation">
    <li>
      <strong>"Notice runs from publication. "</strong>
      "It ends at the duty's old start or its new one, whichever is earlier. A draft earns nothing."
    </li>
    <li>
      <strong>"The rate applies to the time that's disturbed. "</strong>
      "That's all of a duty that's added or cancelled, and one hour of a duty that's moved or extended by an hour. A new post alone earns nothing."
    </li>
    <li>
      <strong>"What's earned stays earned. "</strong>
      "Changing a duty back is one more change, with a price of its own."
    </li>
    <li>
      <strong>"Time off that's been granted is returned if its duty's hours change. "</strong>
      "That change, or a recall, is priced against the hours that were left to work."
    </li>
  </ul>
}
