// One matter, with its next step, its silence and its history.
import avatar { Avatar }
import icons { Icon }
import ../../src/history
import ../../src/office
import ../../src/matters
import ../../src/next_step { NextStep }
import ./shell { Shell }
import ./silence_meter { SilenceMeter }
import ./step_dialog
import ./timeline { Timeline }
import ./words

view MatterScreen(id: Text) at "/matters/{id}" in Shell {
  live file = await Server.matters.one(id)
  live past = await Server.history.of_matter(id)
  live overview = await Server.office.overview()

  <title>{@file.details.label}</title>
  <header>
    <hgroup>
      <h1>{@file.details.label}</h1>
      if not @file.details.about.is_blank() { <p class="written">{@file.details.about}</p> }
    </hgroup>
  </header>
  if @file.next is some(next) {
    <div class="columns">
      <StepCard next={next}/>
      <SilenceCard next={next}/>
    </div>
  }
  <section>
    <h2>"History"</h2>
    <Timeline history={@past} today={@overview.today}/>
  </section>
}

view StepCard(next: NextStep) {
  live plan = next.step.plan
  live today = next.silence.today

  <section class="card stack wide" id="next-step">
    <h2 class="eyebrow">"Next step"</h2>
    <p class="task">{@plan.task}</p>
    <p class="row">
      <Avatar name={next.owner}/>
      <span class="owner">{next.owner}</span>
      <span class="badge due" class.danger={@plan.due < @today}>
        {words.due(@plan.due, @today)}
      </span>
      if next.step.postponements > 0 {
        <span class="badge postponed">{words.postponed(next.step.postponements)}</span>
      }
    </p>
    <div class="row step-buttons">
      <button class="primary" on.click={step_dialog.open(:finish, next)}>
        <Icon name={icons.check}/>"Finish"
      </button>
      <button on.click={step_dialog.open(:replan, next)}>"Postpone or reassign"</button>
    </div>
  </section>
}

view SilenceCard(next: NextStep) {
  live silence = next.silence

  <section class="card stack" id="silence">
    <h2 class="eyebrow">"Silence"</h2>
    <p class="outlook" data-standing={@silence.standing().name}>{words.outlook(@silence)}</p>
    <SilenceMeter silence={@silence}/>
    <dl class="facts">
      <div><dt>"Last worked on"</dt><dd>{words.date(@silence.since, @silence.today)}</dd></div>
      if @silence.last_safe_day() is some(day) {
        <div><dt>"Last day within the limit"</dt><dd>{words.date(day, @silence.today)}</dd></div>
      }
    </dl>
  </section>
}
