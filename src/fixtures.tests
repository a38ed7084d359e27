// Values and scenes that many tests need.
import calls { Edit, Seen }
import time { Date }
import server/scenarios { TestClient }
import ./account { signed_in }
import ./closing
import ./main { play }
import ./matter { Details, Plan }
import ./matters { Opening }
import ./next_step { NextStep }
import ./people { invited }
import ./steps { Report }

// A scene starts on Monday, March 1, 2027. Day 0 is February 28, and day 32 is April 1.
pub fn march(day: Int) -> Date {
  Date { year: 2027, month: 3, day: 1 }.plus_days(day - 1) else panic("that's not a date")
}

pub fn details(label: Str, limit: Int = 14) -> Details { Details { label, limit } }

pub fn plan(task: Str, owner_id: Str, due: Date) -> Plan { Plan { task, owner_id, due } }

// Lena is the lawyer, and Ann is her assistant.
pub data Firm { lena: TestClient, lena_id: Text, ann: TestClient, ann_id: Text }

pub fn in_firm(scene: fn(Firm)) {
  play(() => {
    (lena, (ann, ann_id)) = (signed_in("lena"), invited("Ann"))
    _ = lena.send(Server.account.rename(Edit.of("Lawyer", "Lena")))
    scene(Firm { lena_id: lena.send(Server.account.me()).id, lena, ann, ann_id })
  })
}

// Opens a matter whose step is Ann's, and returns its id. `since` and `due` are days in March.
pub fn Firm.open(self, label: Str, limit: Int = 14, since: Int = 1, due: Int = 1) -> Text {
  next = plan("Call the client", @ann_id, march(due))
  @ann.send(Server.matters.open(Opening {
    details: details(label, limit: limit),
    last_worked_on: march(since),
    next,
  }))
}

// Ann finishes the matter's step, and gives herself the next one.
pub fn Firm.finish(self, id: Str, task: Str, done_on: Int = 1, due: Int = 8) {
  report = Report { done_on: march(done_on), next: plan(task, @ann_id, march(due)) }
  @ann.send(Server.steps.finish(id, Seen.of(@next(id).step), report))
}

pub fn Firm.replan(self, id: Str, owner_id: Str, due: Int) {
  step = @next(id).step
  change = Edit.of(step.plan, plan(step.plan.task, owner_id, march(due)))
  _ = @ann.send(Server.steps.replan(id, step.number, change))
}

pub fn Firm.revision(self, id: Str) -> Int { @lena.send(Server.matters.one(id)).revision }

pub fn Firm.close(self, id: Str) {
  @lena.send(Server.closing.close(id, Seen.of(@next(id).step), ""))
}

pub fn Firm.next(self, id: Str) -> NextStep {
  @lena.send(Server.matters.one(id)).next else panic("that matter is closed")
}
