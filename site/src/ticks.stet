// The finish form's boxes for the deadlines that it meets. A tick holds its deadline as it was
// then, so the server refuses it if that has changed since (seen.stet).
import editing { Draft }
import time { Date }
import ../../src/deadline { Deadline }
import ./words

pub view Ticks(edit meets: Draft<List<Deadline>>, pending: [Deadline], today: Date) {
  live ticked = @meets.value() else []

  fn tick(listed: Deadline, is_met: Bool) {
    var kept = @ticked.filter(it => it.number != listed.number)
    if is_met { kept.push(listed) }
    @meets.set(kept)
  }

  if not pending.is_empty() {
    <fieldset class="meets">
      <legend>"Deadlines that this meets"</legend>
      for listed in pending {
        <label>
          <input
            type="checkbox"
            checked={is_ticked(listed, @ticked)}
            on.change={tick(listed, checked)}
          />
          "{listed.terms.words} · {words.date(listed.terms.due, today)}"
        </label>
      }
    </fieldset>
  }
}

// This is so even if the deadline has changed since it was ticked.
pub fn is_ticked(listed: Deadline, ticked: [Deadline]) -> Bool {
  ticked.any(it => it.number == listed.number)
}
