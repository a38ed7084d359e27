// Opening a matter, which takes its first step too.
import editing { Draft }
import router
import ../../src/matters { Opening }
import ../../src/office
import ./attempts
import ./layout { Field }
import ./plan_fields { PlanFields }
import ./shell { Shell }

const usual_limit = 21

view OpeningScreen() at "/new" in Shell {
  live overview = await Server.office.overview()
  var attempt = attempts.fresh()
  var draft = Draft<Opening>.blank().preset((edit new) => {
    new.details.limit.set(usual_limit)
    new.last_worked_on.set(@overview.today)
    new.next.owner_id.set(@overview.my_id)
  })

  <title>"Open a matter"</title>
  <form
    class="card opening"
    edits={edit @draft}
    key={1}
    on.submit={
      id = await Server.matters.open(form, _attempt: @attempt)
      router.push("/matters/{id}")
    }
  >
    <h1>"Open a matter"</h1>
    <Field
      label="File label"
      value={edit @draft.details.label}
      required
      autofocus
      autocomplete="off"
    />
    <label>"About (optional)" <textarea value={edit @draft.details.about}></textarea></label>
    <div class="pair">
      <Field
        label="Longest silence, in days"
        type="number"
        value={edit @draft.details.limit}
        required
      />
      <Field label="Last worked on" type="date" value={edit @draft.last_worked_on} required/>
    </div>
    <p class="hint">
      "Silence is counted from that day, until a step is finished. The day can be moved earlier afterwards, but never later."
    </p>
    <hr/>
    <PlanFields
      plan={edit @draft.next}
      office={@overview}
      since={@draft.last_worked_on.value()}
      limit={@draft.details.limit.value()}
    />
    <footer>
      <button type="button" on.click={router.return_to("/")}>"Cancel"</button>
      <button class="primary">"Open matter"</button>
    </footer>
  </form>
}
