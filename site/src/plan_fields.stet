// The fields for a next step, which every form that plans one shares.
import editing { Draft }
import time { Date }
import ../../share/silence { Limit, Silence, last_day_within }
import ../../src/deadline { Deadline }
import ../../src/matter { Plan, Task }
import ../../src/office { Office }
import ./layout { Field }
import ./words

const usual_tasks: List<Task> = ["Check for a reply", "Update the client", "Review for closing"]

// `since` and `limit` are the matter's as they'll be once the form is saved. Each is none while
// the field that it comes from is unfinished. `deadlines` will still be pending, earliest first.
// `children` goes with the warnings.
pub view PlanFields(
  edit plan: Draft<Plan>,
  office: Office,
  since: Date?,
  limit: Limit?,
  deadlines: [Deadline] = [],
  children: view(),
) {
  <div class="field-with-choices">
    <Field label="Next step" value={edit @plan.task} required autocomplete="off"/>
    <div class="row" role="group" aria-label="Usual steps">
      for task in usual_tasks {
        <button type="button" class="choice" on.click={@plan.task.set(task)}>{task}</button>
      }
    </div>
  </div>
  <div class="pair">
    <label>
      "Owner"
      <select value={edit @plan.owner_id} required>
        for colleague in office.colleagues {
          <option value={colleague.id}>{colleague.name}</option>
        }
      </select>
    </label>
    <Field label="Date" type="date" value={edit @plan.due} required/>
  </div>
  <div class="row choices" role="group" aria-label="Usual dates">
    for (label, day) in usual_dates(office.today, since, limit) key label {
      <button type="button" class="choice" on.click={@plan.due.set(day)}>{label}</button>
    }
  </div>
  <div role="status">
    if (since, limit, @plan.due.value()) is (some(start), some(days), some(due)) {
      <Forecast silence={Silence { since: start, limit: days, due, today: office.today }}/>
    }
    if (deadlines.first()?.terms, @plan.due.value()) is (some(earliest), some(due))
        and due > earliest.due {
      <p class="alert warning after-deadline">
        "That's after the deadline “{earliest.words}”, on {words.date(earliest.due, office.today)}."
      </p>
    }
    children()
  </div>
}

fn usual_dates(today: Date, since: Date?, limit: Limit?) -> List<(Text, Date)> {
  var dates = List<(Text, Date)>()
  for (label, ahead) in [("Today", 0), ("Tomorrow", 1), ("In a week", 7), ("In two weeks", 14)] {
    if today.plus_days(ahead) is some(day) { dates.push((Text(label), day)) }
  }

  if (since, limit) is (some(start), some(days)) {
    last = last_day_within(days, start)
    if last is some(day) and day >= today { dates.push(("Last day within the limit", day)) }
  }

  dates
}

// Says what the chosen date means, while there's still time to choose another.
view Forecast(silence: Silence) {
  live length = words.days(silence.days_by_next_step())

  if silence.is_too_long() {
    <p class="alert warning forecast">
      "That makes {@length} of silence, {silence.days_too_many()} over the limit of {silence.limit}. The matter will be listed as too quiet."
    </p>
  } else {
    <p class="alert forecast">
      "That makes {@length} of silence, within the limit of {silence.limit}."
    </p>
  }
}
