// The way from the finish form to closing, for someone who has no next step to name.
import time { Date }
import ../../src/deadline { Terms }
import ../../src/next_step { NextStep }
import ./seen
import ./words

// Sends `on.may_close` unless a deadline is in the way.
pub view LastStep(next: NextStep, is_lawyer: Bool, edit wants_to_close: Bool, on.may_close) {
  // A closing is refused while any deadline is pending, and its form has no way back to this one.
  // So this asks the server too, in case the screen hasn't heard of a new deadline.
  fn close_instead() {
    @wants_to_close = true
    if not next.deadlines.is_empty() { return }
    latest = await seen.ask_again(next) catch _ { none }
    if latest is some(current) and not current.deadlines.is_empty() {
      Server.refresh()
    } else {
      await on.may_close()
    }
  }

  <p class="last-step">
    "Nothing left to do? "
    if is_lawyer {
      <button type="button" class="link" on.click={await close_instead()}>
        "Close the matter instead"
      </button>
    } else {
      "Give the lawyer “Review for closing”."
    }
  </p>
}

pub view StillPending(earliest: Terms, today: Date) {
  <p class="alert warning still-pending">
    "“{earliest.words}”, on {words.date(earliest.due, today)}, is still pending. To meet it, tick it and finish with “Review for closing”. Then close the matter."
  </p>
}
