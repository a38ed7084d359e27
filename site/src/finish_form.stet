import calls
import editing { Draft }
import widgets/toasts
import ../../src/deadline { Deadline }
import ../../src/next_step { NextStep }
import ../../src/office { Office }
import ../../src/steps { Report }
import ./layout { Field }
import ./plan_fields { PlanFields }
import ./step_dialog { Buttons }
import ./words

// `on.close_instead` is given the note that has been typed.
pub view FinishForm(
  next: NextStep,
  office: Office,
  too_late: Text?,
  on.close,
  on.close_instead: Text,
) {
  live pending = next.deadlines
  live decision = calls.deciding_on(next.step)
  var draft = Draft<Report>.blank().preset((edit new) => {
    new.done_on.set(office.today)
    new.next.owner_id.set(office.my_id)
  })

  // A tick is for the deadline as it was then, so the server refuses it if that has changed since.
  live ticked = @draft.meets.value() else []

  fn tick(listed: Deadline, is_met: Bool) {
    var meets = @ticked.filter(it => it.number != listed.number)
    if is_met { meets.push(listed) }
    @draft.meets.set(meets)
  }

  // Once they've been told of a change, the next press is for the deadlines as they are now. The
  // screen's own queries wait while a save is under way, so this has to ask.
  fn renew_ticks() {
    :current(latest) = await Server.steps.latest(next.matter_id, next.step.number) else return
    @draft.meets.set(latest.deadlines.filter(it => is_among(it, @ticked)))
  }

  <form
    class="finishing"
    edits={edit @draft}
    key={next.matter_id}
    on.submit={
      await Server.steps.finish(next.matter_id, @decision.seen, form) catch refusal {
        if refusal.code is some("deadline_changed" | "changed_elsewhere") { await renew_ticks() }
        fail refusal
      }

      toasts.show("Done. {next.label} has its next step.", kind: :success)
      on.close()
    }
  >
    <div class="pair outcome">
      <label>
        "What happened (optional)" <textarea rows="1" value={edit @draft.note} autofocus></textarea>
      </label>
      <Field label="Done on" type="date" value={edit @draft.done_on} required/>
    </div>
    if not @pending.is_empty() {
      <fieldset class="meets">
        <legend>"Deadlines that this meets"</legend>
        for listed in @pending {
          <label>
            <input
              type="checkbox"
              checked={is_among(listed, @ticked)}
              on.change={tick(listed, checked)}
            />
            "{listed.terms.words} · {words.date(listed.terms.due, office.today)}"
          </label>
        }
      </fieldset>
    }
    <hr/>
    <PlanFields
      plan={edit @draft.next}
      office={office}
      since={@draft.done_on.value()}
      limit={next.silence.limit}
      deadlines={@pending.filter(it => not is_among(it, @ticked))}
    />
    <p class="last-step">
      "Nothing left to do? "
      if office.is_lawyer {
        <button type="button" class="link" on.click={on.close_instead(@draft.note.text())}>
          "Close the matter instead"
        </button>
      } else {
        "Give the lawyer “Review for closing”."
      }
    </p>
    <Buttons label="Finish and plan next" too_late={too_late} on.close={on.close()}/>
  </form>
}

fn is_among(listed: Deadline, ticked: [Deadline]) -> Bool {
  ticked.any(it => it.number == listed.number)
}
