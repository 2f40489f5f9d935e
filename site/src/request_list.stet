// An officer's requests for time off, and what became of each.
import widgets/dialog
import ../../share/words
import ../../src/decisions
import ../../src/recall { Offer }
import ../../src/requests { ShownRequest, Status }
import ./recall_dialog { RecallDialog }

table outcome(status: Status) -> Str {
  :waiting    => "Waiting"
  :withdrawn  => "Withdrawn"
  :lapsed     => "Lapsed"
  :declined   => "Declined"
  :granted    => "Granted"
  :given_back => "Given back"
  :ended      => "Returned by a change"
  :recalled   => "Recalled"
  :struck_out => "Struck out"
}

table tone(status: Status) -> Literal {
  :waiting  => "warning"
  :granted  => "success"
  :declined => "danger"
  else      => "closed"
}

// `may_settle` is for a supervisor who's looking at someone else's.
pub view RequestList(
  officer_id: Text,
  requests: List<ShownRequest>,
  is_own: Bool,
  may_settle: Bool,
) {
  <section>
    <h2>"Requests"</h2>
    if requests.is_empty() {
      <p class="muted">
        "There are none yet. "
        if is_own {
          <a href="/duties">"Ask for time off from one of your duties"</a>
        }
      </p>
    }
    <ul class="list requests">
      for request in requests key (request.day, request.number) {
        <RequestRow
          officer_id={officer_id}
          request={request}
          is_own={is_own}
          may_settle={may_settle}
        />
      }
    </ul>
  </section>
}

view RequestRow(officer_id: Text, request: ShownRequest, is_own: Bool, may_settle: Bool) {
  live day = "{words.day(request.day)} {request.day.year}"
  live length = words.minutes(request.time_off.minutes)
  live is_granted = request.status is :granted
  var offer: Offer? = none

  fn price_recall() {
    @offer = await Server.recall.offer(officer_id, request.day, request.number)
  }

  fn give_back() {
    detail = "You'll be on duty for all of it, and get the {@length} back."
    if await dialog.confirm("Give back your time off on {@day}?", detail, accept: "Give it back") {
      await Server.requests.give_back(request.day, request.number)
    }
  }

  fn strike_out() {
    if await dialog.confirm("Give back the {@length} taken on {@day}?", accept: "Strike it out") {
      await Server.decisions.strike_out(officer_id, request.day, request.number)
    }
  }

  <li>
    <div>
      <span>"{@day}, {request.time_off.hours}"</span>
      if request.answer is some(answer) {
        <small>
          if request.status is :declined { "Declined" } else { "Granted" }
          " by {answer.decider}"
          if not answer.reason.is_blank() { ": {answer.reason}" }
        </small>
      }
    </div>
    if is_own and request.status is :waiting {
      <button
        class="ghost small"
        aria-label="Withdraw {@day}"
        on.click={await Server.requests.withdraw(request.day, request.number)}
      >
        "Withdraw"
      </button>
    }
    if is_own and @is_granted and not request.has_started {
      <button class="ghost small" aria-label="Give back {@day}" on.click={await give_back()}>
        "Give back"
      </button>
    }
    if may_settle and @is_granted and not request.has_started {
      <button class="outlined small" aria-label="Recall for {@day}" on.click={await price_recall()}>
        "Recall"
      </button>
    }
    if may_settle and @is_granted and request.is_over {
      <button class="ghost small" aria-label="Strike out {@day}" on.click={await strike_out()}>
        "Strike out"
      </button>
    }
    <span class="badge {tone(request.status)}">{outcome(request.status)}</span>
    <strong class="hours" class.muted={not @is_granted}>{@length}</strong>
    if @offer is some(offer) {
      <RecallDialog offer={offer} on.outdated={await price_recall()} on.close={@offer = none}/>
    }
  </li>
}
