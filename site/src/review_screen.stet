// The draft beside what officers were last told, with its price and whatever stops its publication.
import calls
import icons { Icon }
import router
import time { Date }
import widgets/dialog
import widgets/toasts
import ../../share/words
import ../../src/account
import ../../src/proposal { Quote }
import ../../src/review { OfficerReview, Review }
import ./change_table { ChangeRow, ChangeTable }
import ./layout { Field, Shell }
import ./shifts

view ReviewScreen(edit through: Date? = none) at "/draft" in Shell {
  live review = await Server.review.current(@through)
  live me = await Server.account.me()
  live rows = @review.officers.flat_map(officer => officer.lines.map(line => {
    ChangeRow(officer.id, officer.name, line.change, :drafted)
  }))

  <title>"Draft"</title>
  <header>
    <hgroup>
      <h1>"Draft"</h1>
      <p>"No officer can see these changes, and they earn nothing until they're published."</p>
    </hgroup>
    if @through is not none or @review.quote.changes > 0 {
      <label class="through">"Only up to" <input type="date" value={edit @through}/></label>
    }
  </header>
  if @review.quote.changes == 0 {
    <div class="empty">
      <Icon name={icons.calendar_check}/>
      <h2>"Nothing to publish"</h2>
      if @review.left_over > 0 {
        <p>"Every change in the draft is after that day."</p>
      } else {
        <p>"The draft is just what officers were last told."</p>
      }
      <a class="button" href="/roster">"Go to the roster"</a>
    </div>
  } else {
    <Summary review={@review}/>
    if @review.problems > 0 { <Problems officers={@review.officers}/> }
    <Decision
      key={@review.quote.through}
      quote={@review.quote}
      may_publish={@me.may.has(:publish)}
      is_blocked={@review.problems > 0}
    />
    <ChangeTable rows={@rows}/>
  }
}

view Summary(review: Review) {
  live endings = review.officers.sum(it => it.lines.count(line => line.change.time_off is not none))

  <dl class="stats">
    <div>
      <dt>"Cost if published now"</dt>
      <dd>{words.minutes(review.quote.minutes)}</dd>
      if review.rise is some(rise) {
        <dd class="warning">"Rises to {words.minutes(rise.minutes)} after {rise.deadline}"</dd>
      }
    </div>
    <div>
      <dt>"Changes"</dt>
      <dd>"{review.quote.changes}"</dd>
      if @endings > 0 { <dd class="warning">"{@endings} will end time off"</dd> }
      if review.left_over > 0 { <dd>"{review.left_over} more will stay in the draft"</dd> }
    </div>
    <div><dt>"Officers affected"</dt><dd>"{review.officers.size}"</dd></div>
  </dl>
}

view Problems(officers: List<OfficerReview>) {
  <div class="alert danger problems">
    <Icon name={icons.triangle_alert}/>
    <div>
      <strong>"This can't be published yet"</strong>
      <ul>
        for officer in officers {
          for rest in officer.short_rests key rest.later_day {
            <li>
              <a href="/roster?week={rest.later_day}">{officer.name}</a>
              ": {shifts.rest_warning(rest)}"
            </li>
          }
          for line in officer.lines key line.change.day {
            reason = line.obstacle else continue
            <li>"{officer.name}, {words.day(line.change.day)}: {reason} Undo that change."</li>
          }
        }
      </ul>
    </div>
  </div>
}

view Decision(quote: Quote, may_publish: Bool, is_blocked: Bool) {
  live decision = calls.deciding_on(quote)
  live changes = quote.changes.with_noun("change", "changes")

  fn publish(reason: review.Reason) {
    question = "Publish {@changes}, at a cost of {words.minutes(quote.minutes)}?"
    detail = "Officers are told at once, and keep what they earn even if a duty is changed back."
    if not await dialog.confirm(question, detail, accept: "Publish now") { return }
    await Server.review.publish(@decision.seen, reason)
    toasts.show("The roster has been published.", kind: :success)
    router.push("/published")
  }

  fn discard() {
    detail = "They go from every planner's draft. The published roster stays as it is."
    if await dialog.confirm(
      "Discard {@changes}?",
      detail,
      accept: "Discard them",
      is_destructive: true,
    ) {
      await Server.review.discard(@decision.seen)
    }
  }

  <form class="decision" on.submit={await publish(form)}>
    if may_publish {
      <Field
        label="Reason, which every affected officer will see"
        name="reason"
        autocomplete="off"
      />
      <button class="primary" disabled={is_blocked}><Icon name={icons.send}/>"Publish"</button>
    } else {
      <p class="muted">"A supervisor publishes the draft from this screen."</p>
    }
    <button type="button" class="ghost" on.click={await discard()}>"Discard"</button>
  </form>
}
