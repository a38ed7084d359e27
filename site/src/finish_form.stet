// Finishing a step, which names the next one.
import calls
import editing { Draft }
import widgets/toasts
import ../../src/next_step { NextStep }
import ../../src/office { Office }
import ../../src/steps { Report }
import ./form_dialog { Buttons }
import ./last_step { LastStep, StillPending }
import ./layout { Field }
import ./plan_fields { PlanFields }
import ./seen
import ./ticks { Ticks, is_ticked }

// `on.close_instead` is given the note that has been typed.
pub view FinishForm(
  next: NextStep,
  office: Office,
  too_late: Text?,
  on.close,
  on.close_instead: Text,
) {
  live decision = calls.deciding_on(next.step)
  var draft = Draft<Report>.blank().preset((edit new) => {
    new.done_on.set(office.today)
    new.next.owner_id.set(office.my_id)
  })

  var wants_to_close = false
  live ticked = @draft.meets.value() else []

  // Once they've been told of a change, the next press is for the deadlines as they are now.
  fn renew_ticks() {
    latest = await seen.ask_again(next) else return
    @draft.meets.set(latest.deadlines.filter(it => is_ticked(it, @ticked)))
  }

  <form
    class="finishing"
    edits={edit @draft}
    key={next.matter_id}
    on.submit={
      await Server.steps.finish(next.matter_id, @decision.seen, form) catch refusal {
        if refusal.code is some("deadline_changed" | "changed_elsewhere") { await renew_ticks() }
        fail refusal
      }

      toasts.show("Done. {next.label} has its next step.", kind: :success)
      on.close()
    }
  >
    <div class="pair outcome">
      <label>
        "What happened (optional)" <textarea rows="1" value={edit @draft.note} autofocus></textarea>
      </label>
      <Field label="Done on" type="date" value={edit @draft.done_on} required/>
    </div>
    <Ticks meets={edit @draft.meets} pending={next.deadlines} today={office.today}/>
    <hr/>
    <PlanFields
      plan={edit @draft.next}
      office={office}
      since={@draft.done_on.value()}
      limit={next.silence.limit}
      deadlines={next.deadlines.filter(it => not is_ticked(it, @ticked))}
    >
      if @wants_to_close and next.deadlines.first()?.terms is some(earliest) {
        <StillPending earliest={earliest} today={office.today}/>
      }
    </PlanFields>
    <LastStep
      next={next}
      is_lawyer={office.is_lawyer}
      wants_to_close={edit @wants_to_close}
      on.may_close={await on.close_instead(@draft.note.text())}
    />
    <Buttons label="Finish and plan next" too_late={too_late} on.close={on.close()}/>
  </form>
}
