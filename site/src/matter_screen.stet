// One matter, with its next step, its silence, its deadlines and its history.
import avatar { Avatar }
import icons { Icon }
import time { Date }
import ../../src/history
import ../../src/office { Office }
import ../../src/matters { MatterFile }
import ../../src/next_step { NextStep }
import ./backdate_dialog { BackdateDialog }
import ./closing_forms { ReopenDialog }
import ./details_dialog { DetailsDialog }
import ./matter_deadlines { MatterDeadlines }
import ./shell { Shell }
import ./silence_meter { SilenceMeter }
import ./step_dialog { Intent, StepDialog }
import ./timeline { Timeline }
import ./words

view MatterScreen(id: Text) at "/matters/{id}" in Shell {
  live file = await Server.matters.one(id)
  live past = await Server.history.of_matter(id)
  live overview = await Server.office.overview()
  var is_editing = false
  var is_backdating = false
  var intent: Intent? = none

  <title>{@file.details.label}</title>
  <header>
    <hgroup>
      <h1>{@file.details.label}</h1>
      if not @file.details.about.is_blank() { <p class="written">{@file.details.about}</p> }
    </hgroup>
    <div class="row">
      <button class="ghost" on.click={@is_editing = true}><Icon name={icons.pencil}/>"Edit"</button>
      if @overview.is_lawyer and @file.next is some(next) {
        <button class="ghost" on.click={@intent = Intent { purpose: :close, next }}>
          <Icon name={icons.archive}/>"Close matter"
        </button>
      }
    </div>
  </header>
  if @file.next is some(next) {
    <div class="columns roomy">
      <StepCard next={next} on.act={@intent = value}/>
      <SilenceCard next={next}>
        if @file.may_backdate { <BackdateButton on.press={@is_backdating = true}/> }
      </SilenceCard>
    </div>
  }
  if @file.closed_on is some(day) {
    <ClosedCard file={@file} closed_on={day} office={@overview}>
      if @file.may_backdate {
        <p class="muted">"Last worked on {words.date(@file.silent_since, @overview.today)}"</p>
        <BackdateButton on.press={@is_backdating = true}/>
      }
    </ClosedCard>
  }
  <MatterDeadlines file={@file} office={@overview}/>
  <section>
    <h2>"History"</h2>
    <Timeline file={@file} history={@past} today={@overview.today}/>
  </section>
  if @intent is some(intent) {
    <StepDialog intent={intent} office={@overview} on.close={@intent = none}/>
  }
  if @is_backdating {
    <BackdateDialog file={@file} today={@overview.today} on.close={@is_backdating = false}/>
  }
  if @is_editing {
    <DetailsDialog
      file={@file}
      may_change_limit={@overview.is_lawyer}
      on.close={@is_editing = false}
    />
  }
}

view StepCard(next: NextStep, on.act: Intent) {
  live plan = next.step.plan
  live today = next.silence.today

  <section class="card stack wide" id="next-step">
    <h2 class="eyebrow">"Next step"</h2>
    <p class="task">{@plan.task}</p>
    <p class="row">
      <Avatar name={next.owner}/>
      <span class="owner">{next.owner}</span>
      <span class="badge due" class.danger={@plan.due < @today}>
        {words.due(@plan.due, @today)}
      </span>
      if next.step.postponements > 0 {
        <span class="badge postponed">{words.postponed(next.step.postponements)}</span>
      }
    </p>
    <div class="row step-buttons">
      <button class="primary" on.click={on.act(Intent { purpose: :finish, next })}>
        <Icon name={icons.check}/>"Finish"
      </button>
      <button on.click={on.act(Intent { purpose: :replan, next })}>"Postpone or reassign"</button>
    </div>
  </section>
}

view BackdateButton(on.press) {
  <button class="link backdate" on.click={on.press()}>"Correct “last worked on”"</button>
}

view SilenceCard(next: NextStep, children: view()) {
  live silence = next.silence

  <section class="card stack" id="silence">
    <h2 class="eyebrow">"Silence"</h2>
    <p class="outlook" data-standing={@silence.standing().name}>{words.outlook(@silence)}</p>
    <SilenceMeter silence={@silence}/>
    <dl class="facts">
      <div><dt>"Last worked on"</dt><dd>{words.date(@silence.since, @silence.today)}</dd></div>
      if @silence.last_safe_day() is some(day) {
        <div><dt>"Last day within the limit"</dt><dd>{words.date(day, @silence.today)}</dd></div>
      }
    </dl>
    children()
  </section>
}

view ClosedCard(file: MatterFile, closed_on: Date, office: Office, children: view()) {
  var is_reopening = false

  <div class="card row">
    <Icon name={icons.archive}/>
    <p>"Closed on {words.date(closed_on, office.today)}"</p>
    children()
    if office.is_lawyer {
      <button class="end" on.click={@is_reopening = true}>"Reopen"</button>
    }
  </div>
  if @is_reopening {
    <ReopenDialog file={file} office={office} on.close={@is_reopening = false}/>
  }
}
