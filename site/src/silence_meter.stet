// A bar that shows the silence so far, the wait that's planned, and where the limit falls.
import ../../share/silence { Silence }
import ./words

pub view SilenceMeter(silence: Silence) {
  live whole = max(silence.limit, silence.days_by_next_step())
  live tick = silence.limit * 100 / @whole
  live days_to_go = silence.days_by_next_step() - silence.days_so_far()

  <div class="silence" data-standing={silence.standing().name}>
    // The room is shared out as the tick divides the bar, so these words are always over it.
    <small class="limit">
      <i style.flex-grow={@tick}></i>
      <span>"Limit {words.days(silence.limit)}"</span>
      <i style.flex-grow={100 - @tick}></i>
    </small>

    // The words above and below say the same.
    <div class="track" aria-hidden="true">
      <div class="planned" style.width="{silence.days_by_next_step() * 100 / @whole}%"></div>
      <div class="so-far" style.width="{silence.days_so_far() * 100 / @whole}%"></div>
      <div class="allowed" style.width="{@tick}%"></div>
    </div>
    <small class="key">
      <span class="key-so-far">"Silent {words.days(silence.days_so_far())} so far"</span>
      if @days_to_go > 0 {
        <span class="key-planned">"{@days_to_go} more until the next step"</span>
      }
    </small>
  </div>
}
