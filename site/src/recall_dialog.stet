// The dialog in which a supervisor sees the price of a recall, and publishes it.
import calls
import widgets/dialog
import widgets/toasts
import ../../share/words
import ../../src/recall { Offer }
import ./layout { Field }
import ./price_box { PriceBox }
import ./shifts

// `on.outdated` asks for a new offer, since time alone can raise the price.
pub view RecallDialog(offer: Offer, on.outdated, on.close) {
  live change = offer.change

  fn publish(reason: recall.Reason) {
    // allow(unchecked-edit): the offer only changes after a press that was refused for being stale.
    await Server.recall.publish(calls.Seen.of(offer.terms), reason) catch refusal {
      await on.outdated()
      fail refusal
    }

    toasts.show("The recall has been published.", kind: :success)
    await on.close()
  }

  <dialog.Dialog aria-label="Recall to duty" on.close={on.close()}>
    <hgroup>
      <h2>"Recall for {words.day(@change.day)}"</h2>
      <p class="has-post">"They're told at once to work all of {shifts.describe(@change.now)}."</p>
    </hgroup>
    <form on.submit={await publish(form)}>
      <PriceBox change={@change} note={@change.time_off.map(shifts.ending)}/>
      <Field label="Reason, which they will see" name="reason" autocomplete="off"/>
      <footer>
        <button type="button" on.click={on.close()}>"Cancel"</button>
        <button class="primary">"Recall now"</button>
      </footer>
    </form>
  </dialog.Dialog>
}
