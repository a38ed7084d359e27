// A bar that shows the silence so far, the wait that's planned, and where the limit falls.
import ../../share/silence { Silence }
import ./words

pub view SilenceMeter(silence: Silence) {
  live whole = max(silence.limit, silence.days_by_next_step())

  <div class="silence" data-standing={silence.standing().name}>
    // The words below say the same.
    <div class="track" aria-hidden="true">
      <div class="planned" style.width="{silence.days_by_next_step() * 100 / @whole}%"></div>
      <div class="so-far" style.width="{silence.days_so_far() * 100 / @whole}%"></div>
      <div class="allowed" style.width="{silence.limit * 100 / @whole}%"></div>
    </div>
    <small>
      <span>"Silent {words.days(silence.days_so_far())}"</span>
      <span>"Limit {silence.limit}"</span>
    </small>
  </div>
}
