// The rows of the first screen's lists.
import icons { Icon }
import ../../src/next_step { NextStep }
import ./silence_meter { SilenceMeter }
import ./step_dialog { Intent }
import ./words

pub view StepRow(next: NextStep, on.act: Intent) {
  live plan = next.step.plan
  live today = next.silence.today

  <li class="step-row">
    <div class="what">
      <p class="task">{@plan.task}</p>
      <small>
        <a href="/matters/{next.matter_id}">{next.label}</a>
        " · " <span class="owner">{next.owner}</span>
        if next.step.postponements > 0 { " · {words.postponed(next.step.postponements)}" }
      </small>
    </div>
    if next.silence.days_so_far() == next.silence.limit {
      <span class="badge warning last-day">"At its limit"</span>
    }
    if @plan.due != @today {
      <span class="badge due" class.danger={@plan.due < @today}>
        {words.due(@plan.due, @today)}
      </span>
    }
    <div class="row actions">
      <ReplanButton next={next} on.act={on.act(value)}/>
      <button
        class="small"
        aria-label="Finish the step for {next.label}"
        on.click={on.act(Intent { purpose: :finish, next })}
      >
        <Icon name={icons.check}/>"Finish"
      </button>
    </div>
  </li>
}

view ReplanButton(next: NextStep, on.act: Intent) {
  <button
    class="small ghost"
    aria-label="Postpone or reassign the step for {next.label}"
    on.click={on.act(Intent { purpose: :replan, next })}
  >
    "Change"
  </button>
}

pub view QuietRow(next: NextStep, on.act: Intent) {
  live silence = next.silence

  <li class="card quiet-row">
    <div>
      <a href="/matters/{next.matter_id}">{next.label}</a>
      <p class="outlook" data-standing={@silence.standing().name}>{words.outlook(@silence)}</p>
    </div>
    <SilenceMeter silence={@silence}/>
    <div class="plan">
      <p>
        {next.step.plan.task}
        <small>"{next.owner} · {words.due(@silence.due, @silence.today)}"</small>
      </p>
      // A matter that's over its limit can only be helped by doing something.
      if @silence.standing() is :over_limit {
        <button
          class="small"
          aria-label="End the silence of {next.label}"
          on.click={on.act(Intent { purpose: :finish, next })}
        >
          <Icon name={icons.check}/>"Finish"
        </button>
      } else {
        <button
          class="small"
          aria-label="Move up the step for {next.label}"
          on.click={on.act(Intent { purpose: :replan, next })}
        >
          "Move up"
        </button>
      }
    </div>
  </li>
}
