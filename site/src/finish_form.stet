import calls
import editing { Draft }
import widgets/toasts
import ../../src/deadline { Deadline }
import ../../src/next_step { NextStep }
import ../../src/office { Office }
import ../../src/steps { Report }
import ./form_dialog { Buttons }
import ./layout { Field }
import ./plan_fields { PlanFields }
import ./words

// `on.close_instead` is given the note that has been typed.
pub view FinishForm(
  next: NextStep,
  office: Office,
  too_late: Text?,
  on.close,
  on.close_instead: Text,
) {
  live pending = next.deadlines
  live decision = calls.deciding_on(next.step)
  var draft = Draft<Report>.blank().preset((edit new) => {
    new.done_on.set(office.today)
    new.next.owner_id.set(office.my_id)
  })

  var wants_to_close = false

  // A tick is for the deadline as it was then, so the server refuses it if that has changed since.
  live ticked = @draft.meets.value() else []

  fn tick(listed: Deadline, is_met: Bool) {
    var meets = @ticked.filter(it => it.number != listed.number)
    if is_met { meets.push(listed) }
    @draft.meets.set(meets)
  }

  // Once they've been told of a change, the next press is for the deadlines as they are now. The
  // screen's own queries wait while a save is under way, so this has to ask.
  fn renew_ticks() {
    :current(latest) = await Server.steps.latest(next.matter_id, next.step.number) else return
    @draft.meets.set(latest.deadlines.filter(it => is_among(it, @ticked)))
  }

  // A closing is refused while any deadline is pending, and its form has no way back to this one.
  // So this asks the server too, in case the screen hasn't heard of a new deadline.
  fn close_instead() {
    @wants_to_close = true
    if not @pending.is_empty() { return }
    latest = some(await Server.steps.latest(next.matter_id, next.step.number)) catch _ { none }
    if latest is some(:current(current)) and not current.deadlines.is_empty() {
      Server.refresh()
    } else {
      await on.close_instead(@draft.note.text())
    }
  }

  <form
    class="finishing"
    edits={edit @draft}
    key={next.matter_id}
    on.submit={
      await Server.steps.finish(next.matter_id, @decision.seen, form) catch refusal {
        if refusal.code is some("deadline_changed" | "changed_elsewhere") { await renew_ticks() }
        fail refusal
      }

      toasts.show("Done. {next.label} has its next step.", kind: :success)
      on.close()
    }
  >
    <div class="pair outcome">
      <label>
        "What happened (optional)" <textarea rows="1" value={edit @draft.note} autofocus></textarea>
      </label>
      <Field label="Done on" type="date" value={edit @draft.done_on} required/>
    </div>
    if not @pending.is_empty() {
      <fieldset class="meets">
        <legend>"Deadlines that this meets"</legend>
        for listed in @pending {
          <label>
            <input
              type="checkbox"
              checked={is_among(listed, @ticked)}
              on.change={tick(listed, checked)}
            />
            "{listed.terms.words} · {words.date(listed.terms.due, office.today)}"
          </label>
        }
      </fieldset>
    }
    <hr/>
    <PlanFields
      plan={edit @draft.next}
      office={office}
      since={@draft.done_on.value()}
      limit={next.silence.limit}
      deadlines={@pending.filter(it => not is_among(it, @ticked))}
    >
      if @wants_to_close and @pending.first()?.terms is some(earliest) {
        <p class="alert warning still-pending">
          "“{earliest.words}”, on {words.date(earliest.due, office.today)}, is still pending. To meet it, tick it and finish with “Review for closing”. Then close the matter."
        </p>
      }
    </PlanFields>
    <p class="last-step">
      "Nothing left to do? "
      if office.is_lawyer {
        <button type="button" class="link" on.click={await close_instead()}>
          "Close the matter instead"
        </button>
      } else {
        "Give the lawyer “Review for closing”."
      }
    </p>
    <Buttons label="Finish and plan next" too_late={too_late} on.close={on.close()}/>
  </form>
}

fn is_among(listed: Deadline, ticked: [Deadline]) -> Bool {
  ticked.any(it => it.number == listed.number)
}
