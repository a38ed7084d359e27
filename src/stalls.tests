// A request that was made before a step was changed never acts on it afterwards.
import calls { Edit }
import test_tabs { BrowserTab, css }
import server/scenarios { wait }
import ./fixtures {
  Firm, begin_finishing, begin_postponing, details, march, with_brandt, with_hearing,
}
import ./history
import ./matters

with scenarios, test_tabs

// No try at the request gets through until `meanwhile` is over, 20 seconds later.
fn press_and_stall(tab: BrowserTab, button: Str, meanwhile: fn()) {
  tab.set_network(:lost_request(100))
  tab.click(button)
  wait(5s)
  meanwhile()
  wait(15s)
  tab.set_network(:ok)
  wait(10s)
}

fn is_told_of_change(tab: BrowserTab) -> Bool {
  tab.texts(css(".form-error")).any(it => it.contains("changed since you saw it"))
}

fn postpone_and_undo(firm: Firm, id: Str, due: Int) {
  firm.replan(id, firm.ann_id, due)
  wait(2s)
  firm.undo(firm.ann, id)
}

fn finish_and_take_back(firm: Firm, id: Str, meets: [Str] = []) {
  firm.finish(id, "Check for a reply", done_on: 3, due: 10, meets: meets)
  wait(2s)
  firm.take_back(firm.ann, id)
}

test "a stalled postponement doesn't redo one that was undone, and the next press saves it" {
  with_brandt((firm, id) => {
    phone = firm.ann.open_tab("/matters/{id}")
    begin_postponing(phone)
    press_and_stall(phone, "Save step", () => postpone_and_undo(firm, id, 25))
    expect (firm.next(id).step.plan.due, firm.next(id).step.postponements) == (march(15), 0)
    expect firm.ann.send(Server.history.of_matter(id)).lines[0].event is :step_put_back(_, _)
    expect is_told_of_change(phone) and phone.value("Date") == "2027-03-25"

    phone.click("Save step")
    expect (firm.next(id).step.plan.due, firm.next(id).step.postponements) == (march(25), 1)
  })
}

test "a new deadline and a corrected label don't stop a stalled postponement" {
  with_brandt((firm, id) => {
    phone = firm.ann.open_tab("/matters/{id}")
    begin_postponing(phone)
    press_and_stall(phone, "Save step", () => {
      firm.add_deadline(id, "Hearing", 30)
      correction = Edit.of(details("Brandt", limit: 21), details("Brandt lease", limit: 21))
      _ = firm.lena.send(Server.matters.edit_details(id, correction))
    })

    expect firm.next(id).step.plan.due == march(25) and phone.count(css("dialog")) == 0
  })
}

test "a stalled finish doesn't redo one that was taken back, and the next press saves it" {
  with_brandt((firm, id) => {
    phone = firm.ann.open_tab("/matters/{id}")
    begin_finishing(phone)
    phone.type("What happened (optional)", "Sent it.")
    press_and_stall(phone, "Finish and plan next", () => finish_and_take_back(firm, id))
    expect firm.next(id).step.plan.task == "Draft the brief"
    expect firm.next(id).silence.days_so_far() == 2
    expect is_told_of_change(phone) and phone.value("What happened (optional)") == "Sent it."

    phone.click("Finish and plan next")
    expect firm.next(id).step.plan.task == "Check for a reply"
  })
}

test "a finish is refused just once, though its ticked deadline was met and put back too" {
  is_stalled = each(true, false)
  with_hearing((firm, id) => {
    phone = firm.ann.open_tab("/matters/{id}")
    begin_finishing(phone)
    phone.click("Hearing · Tue, Mar 30")
    if is_stalled {
      press_and_stall(phone, "Finish and plan next", () => {
        finish_and_take_back(firm, id, meets: ["Hearing"])
      })
    } else {
      finish_and_take_back(firm, id, meets: ["Hearing"])
      wait(2s)
      phone.click("Finish and plan next")
    }

    expect firm.outcomes(id) == [:pending] and phone.count(css(".form-error")) == 1
    phone.click("Finish and plan next")
    expect firm.outcomes(id) == [:met(march(3))]
  })
}

test "a stalled closing is refused after a finish that was taken back" {
  with_brandt((firm, id) => {
    phone = firm.lena.open_tab("/matters/{id}")
    phone.click("Close matter")
    phone.type("Closing note (optional)", "Settled.")
    press_and_stall(phone, "Close the matter", () => finish_and_take_back(firm, id))
    expect firm.lena.send(Server.matters.one(id)).closed_on is none
    expect is_told_of_change(phone) and phone.value("Closing note (optional)") == "Settled."

    phone.click("Close the matter")
    expect firm.lena.send(Server.matters.one(id)).closed_on == march(3)
  })
}

test "a postponement that's still being typed outlasts the same one being made and undone" {
  with_brandt((firm, id) => {
    phone = firm.ann.open_tab("/matters/{id}")
    begin_postponing(phone)
    postpone_and_undo(firm, id, 25)
    wait(2s)
    phone.click("Save step")
    expect is_told_of_change(phone) and phone.value("Date") == "2027-03-25"
    expect firm.next(id).step.plan.due == march(15)

    phone.click("Save step")
    expect firm.next(id).step.plan.due == march(25)
  })
}
