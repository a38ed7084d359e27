// The first screen, with today's steps beside the matters that are too quiet.
import icons { Icon }
import locale
import ../../src/agenda { Agenda }
import ../../src/history { Done }
import ../../src/next_step { NextStep }
import ../../src/office
import ./deadline_rows { Listings }
import ./setup_banner { SetupBanner }
import ./shell { Shell }
import ./step_dialog { Intent, StepDialog }
import ./today_rows { QuietRow, StepRow }

view TodayScreen(edit only_mine: Bool = false) at "/" in Shell {
  live day = await Server.agenda.today()
  live done = await Server.history.done_today()
  live overview = await Server.office.overview()
  live due = @day.due.filter(it => not @only_mine or it.step.plan.owner_id == @overview.my_id)
  live coming_up =
    @day.coming_up.filter(it => not @only_mine or it.step.plan.owner_id == @overview.my_id)
  var intent: Intent? = none

  <title>"Today"</title>
  <header>
    <hgroup>
      <h1>{locale.date(@overview.today, :full)}</h1>
      <Summary day={@day}/>
    </hgroup>
    <a class="button primary" href="/new"><Icon name={icons.plus}/>"Open a matter"</a>
  </header>
  if @overview.is_lawyer { <SetupBanner/> }
  if not @day.deadlines.is_empty() {
    <section class="docket compact" id="deadlines">
      <h2>"Deadlines"</h2>
      <Listings listings={@day.deadlines} today={@overview.today}/>
    </section>
  }
  <div class="desk">
    <section id="due">
      <header>
        <h2>"Today's steps"</h2>
        <div class="segmented" role="group" aria-label="Whose steps">
          <button aria-pressed={not @only_mine} on.click={@only_mine = false}>"Everyone's"</button>
          <button aria-pressed={@only_mine} on.click={@only_mine = true}>"Mine"</button>
        </div>
      </header>
      <Steps
        steps={@due}
        empty={if @only_mine { "Nothing of yours is due today." } else { "Nothing is due today." }}
        on.act={@intent = value}
      />
    </section>
    <TooQuiet matters={@day.too_quiet} on.act={@intent = value}/>
    <section id="coming-up">
      <header><h2>"The next seven days"</h2></header>
      <Steps
        steps={@coming_up}
        empty="Nothing is planned for those days."
        on.act={@intent = value}
      />
    </section>
    if not @done.is_empty() { <DoneToday done={@done}/> }
  </div>
  if @intent is some(intent) {
    <StepDialog intent={intent} office={@overview} on.close={@intent = none}/>
  }
}

// These are the whole office's figures, whoever's steps are listed.
view Summary(day: Agenda) {
  live overdue = day.due.count(it => it.step.plan.due < it.silence.today)

  <p class="summary">
    if day.open_count == 0 {
      "No matters are open. Open one, and its steps will be listed here."
    } else {
      <a href="/matters">{day.open_count.with_noun("open matter", "open matters")}</a>
      " · " <a href="#due">"{day.due.size - @overdue} due today"</a>
      if @overdue > 0 { " · " <a href="#due">"{@overdue} overdue"</a> }
      " · " <a href="#too-quiet">"{day.too_quiet.size} too quiet"</a>
      if not day.deadlines.is_empty() {
        " · " <a href="#deadlines">{day.deadlines.size.with_noun("deadline", "deadlines")}</a>
      }
    }
  </p>
}

view Steps(steps: [NextStep], empty: Str, on.act: Intent) {
  if steps.is_empty() { <p class="empty">{empty}</p> }
  <ul class="card steps" tabindex="-1">
    for next in steps { <StepRow next={next} on.act={on.act(value)}/> }
  </ul>
}

// This is never narrowed to one person, since drift is everyone's business.
view TooQuiet(matters: [NextStep], on.act: Intent) {
  <section id="too-quiet">
    <header><h2>"Too quiet"</h2></header>
    if matters.is_empty() {
      <p class="empty">"Every open matter will be touched within its limit."</p>
    }
    <ul class="stack" tabindex="-1">
      for next in matters { <QuietRow next={next} on.act={on.act(value)}/> }
    </ul>
  </section>
}

view DoneToday(done: [Done]) {
  <section id="done">
    <header><h2>"Done today"</h2></header>
    <ul class="done">
      for step in done key (step.matter_id, step.revision) {
        <li>
          <Icon name={icons.check}/>
          <p>
            {step.task}
            <small><a href="/matters/{step.matter_id}">{step.label}</a>" · {step.author}"</small>
          </p>
        </li>
      }
    </ul>
  </section>
}
