// Nothing that someone has typed about a matter is lost, unless they cancel it.
import test_tabs { BrowserTab, css }
import server/scenarios { kill, move_clock, start, wait }
import ./account { sign_in_by_form }
import ./fixtures { in_firm }

// Each dialog that takes text. It's opened from the matter's screen, or else from the first one.
table Form      | button: Str                  | field: Str {
  finish        | "Finish"                     | "What happened (optional)"
  finish_today  | "Finish the step for Okafor" | "What happened (optional)"
  finish_close  | "Finish"                     | "What happened (optional)"
  cannot_close  | "Finish"                     | "What happened (optional)"
  replan        | "Postpone or reassign"       | "Next step"
  close         | "Close matter"               | "Closing note (optional)"
  reopen        | "Reopen"                     | "Next step"
  details       | "Edit"                       | "About (optional)"
  add_deadline  | "Add a deadline"             | "Deadline"
  ease_deadline | "Change Hearing"             | "Reason"
  strike_out    | "Strike out Hearing"         | "Reason"
}

type Mishap = back_and_forward | reload | step_is_finished | outage | session_ends

const words = "Settled for 40,000."

// They're either still in a field, or quoted in a notice.
fn has_words(tab: BrowserTab, field: Str) -> Bool {
  tab.has_text(css("body"), "You had typed: “{words}”")
    or (tab.count(css("dialog")) == 1 and tab.value(field) == words)
}

test "what's typed in any dialog outlasts any mishap" with scenarios, test_tabs {
  set_time_limit(2m)
  (form, mishap) = (Form.all[each(0..Form.all.size)], Mishap.all[each(0..Mishap.all.size)])
  in_firm(firm => {
    id = firm.open("Okafor")
    if form is not :reopen | :finish_close { firm.add_deadline(id, "Hearing", 30) }
    if form is :reopen { firm.close(id) }
    tab = firm.lena.open_tab(if form is :reopen { "/matters?shelf=closed" } else { "/matters" })
    tab.click(if form is :finish_today { "Today" } else { "Okafor" })
    tab.click(form.button)
    tab.type(form.field, words)
    if form is :finish_close | :cannot_close { tab.click("Close the matter instead") }

    match mishap {
      :back_and_forward => {
        tab.back()
        tab.forward()
      }
      :reload => tab.reload()
      :step_is_finished => if form is not :reopen { firm.finish(id, "File") }
      :outage => {
        kill()
        wait(2m)
        start([])
      }
      :session_ends => {
        move_clock(24h * 31)
        wait(40s)
        sign_in_by_form(tab, "lena", "a-password")
      }
    }

    wait(5s)
    expect has_words(tab, if form is :finish_close { Form.close.field } else { form.field })
  })
}
