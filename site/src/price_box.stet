// What a change would cost, with the sum behind that, for someone who is deciding on it.
import ../../share/words
import ../../src/outlook { ShownChange }
import ./shifts

// `condition` follows the cost, and `note` is one more line under the sum.
pub view PriceBox(change: ShownChange, condition: Str = "", note: Text? = none) {
  <div class="alert price" class.warning={change.minutes > 0}>
    <div>
      <strong>"Costs {words.minutes(change.minutes)}{condition}"</strong>
      <small>{shifts.notice_and_working(change)}</small>
      if note is some(text) { <small>{text}</small> }
    </div>
  </div>
}
