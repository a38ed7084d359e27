// A matter's own deadlines: the pending ones, and then those that are met or struck out.
import icons { Icon }
import time { Date }
import ../../src/deadline { Deadline }
import ../../src/matters { MatterFile }
import ../../src/office { Office }
import ./deadline_dialogs { AddDialog, ChangeDialog, StrikeDialog }
import ./deadline_rows { ComesFirst, Countdown }
import ./words

pub view MatterDeadlines(file: MatterFile, office: Office) {
  var is_adding = false
  var changing: Int? = none
  var striking: Int? = none

  <section id="deadlines">
    <header>
      <h2>"Deadlines"</h2>
      if file.next is not none {
        <button class="small" on.click={@is_adding = true}>
          <Icon name={icons.plus}/>"Add a deadline"
        </button>
      }
    </header>
    if file.deadlines.is_empty() {
      <p class="muted">"This matter has no hearings or other deadlines."</p>
    } else {
      <ul class="card deadlines" tabindex="-1">
        for pending in file.deadlines if pending.outcome is :pending {
          <PendingRow
            pending={pending}
            step_due={file.next?.step.plan.due}
            office={office}
            on.change={@changing = pending.number}
            on.strike={@striking = pending.number}
          />
        }
        for settled in file.deadlines if settled.outcome is not :pending {
          <SettledRow settled={settled} today={office.today}/>
        }
      </ul>
    }
  </section>

  // These aren't in the rows, so they keep what was typed if someone else settles that deadline.
  if @is_adding { <AddDialog file={file} on.close={@is_adding = false}/> }
  if file.deadlines.first_where(it => it.number == @changing) is some(shown) {
    <ChangeDialog
      matter_id={file.id}
      shown={shown}
      is_lawyer={office.is_lawyer}
      on.close={@changing = none}
    />
  }
  if file.deadlines.first_where(it => it.number == @striking) is some(shown) {
    <StrikeDialog
      matter_id={file.id}
      shown={shown}
      today={office.today}
      on.close={@striking = none}
    />
  }
}

view PendingRow(pending: Deadline, step_due: Date?, office: Office, on.change, on.strike) {
  live terms = pending.terms

  <li>
    <div class="what">
      <p class="wording">{@terms.words}</p>
      <small>"Warning of {words.days(@terms.warning)}"</small>
      if step_due is some(day) and @terms.due < day { <ComesFirst/> }
    </div>
    <Countdown terms={@terms} today={office.today}/>
    <div class="row actions">
      <button class="small ghost" aria-label="Change {@terms.words}" on.click={on.change()}>
        "Change"
      </button>
      if office.is_lawyer {
        <button class="small ghost" aria-label="Strike out {@terms.words}" on.click={on.strike()}>
          "Strike out"
        </button>
      }
    </div>
  </li>
}

view SettledRow(settled: Deadline, today: Date) {
  <li class="settled">
    <div class="what">
      <p class="wording">{settled.terms.words}</p>
      <small>"Due {words.date(settled.terms.due, today)}"</small>
    </div>
    if settled.outcome is :met(day) {
      <span class="badge" class.warning={day > settled.terms.due}>
        "{words.met(day, settled.terms.due)} on {words.date(day, today)}"
      </span>
    } else {
      <span class="badge">"Struck out"</span>
    }
  </li>
}
