// Values and scenes that many tests need.
import calls { Edit, Seen }
import test_tabs { BrowserTab }
import time { Date }
import server/scenarios { TestClient, move_clock }
import ./account { signed_in }
import ./closing
import ./deadline { Deadline, Outcome, Terms }
import ./deadlines
import ./main { play }
import ./matter { Details, Plan }
import ./matters { Opening }
import ./next_step { NextStep }
import ./people { invited }
import ./steps { Report }
import ./undo

// A scene starts on Monday, March 1, 2027. Day 0 is February 28, and day 32 is April 1.
pub fn march(day: Int) -> Date {
  Date { year: 2027, month: 3, day: 1 }.plus_days(day - 1) else panic("that's not a date")
}

pub fn details(label: Str, limit: Int = 14) -> Details { Details { label, limit } }

pub fn plan(task: Str, owner_id: Str, due: Date) -> Plan { Plan { task, owner_id, due } }

// Controls, a soft hyphen, zero-width characters, direction marks, a filler and a selector.
pub const unseen: List<Text> = [
  "\u{0}", "\u{7f}", "\u{ad}", "\u{200b}", "\u{200d}", "\u{200e}", "\u{202a}", "\u{2060}",
  "\u{3164}", "\u{fe0f}",
]

// Lena is the lawyer, and Ann is her assistant.
pub data Firm { lena: TestClient, lena_id: Text, ann: TestClient, ann_id: Text }

pub fn in_firm(scene: fn(Firm)) {
  play(() => {
    (lena, (ann, ann_id)) = (signed_in("lena"), invited("Ann"))
    _ = lena.send(Server.account.rename(Edit.of("Lawyer", "Lena")))
    scene(Firm { lena_id: lena.send(Server.account.me()).id, lena, ann, ann_id })
  })
}

// Opens a matter whose step is Ann's, and returns its id. `since` and `due` are days in March.
pub fn Firm.open(self, label: Str, limit: Int = 14, since: Int = 1, due: Int = 1) -> Text {
  next = plan("Call the client", @ann_id, march(due))
  @ann.send(Server.matters.open(Opening {
    details: details(label, limit: limit),
    last_worked_on: march(since),
    next,
  }))
}

// Ann finishes the matter's step, and gives herself the next one.
pub fn Firm.finish(self, id: Str, task: Str, done_on: Int = 1, due: Int = 8, meets: [Str] = []) {
  report = Report {
    done_on: march(done_on),
    next: plan(task, @ann_id, march(due)),
    meets: meets.map(words => @deadline(id, words)),
  }

  @ann.send(Server.steps.finish(id, Seen.of(@next(id).step), report))
}

pub fn Firm.replan(self, id: Str, owner_id: Str, due: Int) {
  step = @next(id).step
  change = Edit.of(step.plan, plan(step.plan.task, owner_id, march(due)))
  _ = @ann.send(Server.steps.replan(id, Seen.of(step), change))
}

pub fn Firm.revision(self, id: Str) -> Int { @lena.send(Server.matters.one(id)).revision }

// These two are sent from a screen that's up to date.
pub fn Firm.take_back(self, by: TestClient, id: Str) {
  by.send(Server.steps.take_back(id, @revision(id)))
}

pub fn Firm.undo(self, by: TestClient, id: Str, reason: Str = "") {
  by.send(Server.undo.latest(id, @revision(id), reason))
}

pub fn Firm.close(self, id: Str) {
  @lena.send(Server.closing.close(id, Seen.of(@next(id).step), ""))
}

pub fn Firm.next(self, id: Str) -> NextStep {
  @lena.send(Server.matters.one(id)).next else panic("that matter is closed")
}

// It's March 3, and Ann has just opened "Brandt". The scene is given the matter's id.
pub fn with_brandt(scene: fn(Firm, Str)) {
  in_firm(firm => {
    move_clock(48h)
    id = firm.ann.send(Server.matters.open(Opening {
      details: details("Brandt", limit: 21),
      last_worked_on: march(1),
      next: plan("Draft the brief", firm.ann_id, march(15)),
    }))

    scene(firm, id)
  })
}

// ## Deadlines

pub fn terms(words: Str, due: Int, warning: Int = 14) -> Terms {
  Terms { words, due: march(due), warning }
}

// Ann has also added a hearing on March 30 to that matter.
pub fn with_hearing(scene: fn(Firm, Str)) {
  with_brandt((firm, id) => {
    firm.add_deadline(id, "Hearing", 30)
    scene(firm, id)
  })
}

pub fn Firm.add_deadline(self, id: Str, words: Str, due: Int) {
  @ann.send(Server.deadlines.add(id, Terms { words, due: march(due) }))
}

pub fn Firm.deadline(self, id: Str, words: Str) -> Deadline {
  listed = @lena.send(Server.matters.one(id)).deadlines
  listed.first_where(it => it.terms.words == words) else panic("there's no such deadline")
}

// The earliest deadline's is first.
pub fn Firm.outcomes(self, id: Str) -> List<Outcome> {
  @lena.send(Server.matters.one(id)).deadlines.map(it => it.outcome)
}

// Changes the deadline that has the same words.
pub fn Firm.change_deadline(self, by: TestClient, id: Str, now: Terms, reason: Str = "") {
  seen = @deadline(id, now.words)
  _ = by.send(Server.deadlines.change(id, Seen.of(seen), Edit.of(seen.terms, now), reason))
}

pub fn Firm.strike_out(self, by: TestClient, id: Str, words: Str, reason: Str = "Settled") {
  by.send(Server.deadlines.strike_out(id, Seen.of(@deadline(id, words)), reason))
}

// ## Forms
// Each opens a form on a matter's screen and fills it in, but doesn't send it.

pub fn begin_finishing(tab: BrowserTab, next_task: Str = "Check for a reply") {
  tab.click("Finish")
  tab.type("Next step", next_task)
  tab.click("In a week")
}

pub fn begin_postponing(tab: BrowserTab) {
  tab.click("Postpone or reassign")
  tab.type("Date", "2027-03-25")
}
