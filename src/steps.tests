import calls { Seen }
import tasks
import server/scenarios { anonymous, kill, power_loss, start, wait }
import ./fixtures { in_firm, march, plan }

with scenarios

test "finishing a step puts the next in its place, and restarts the silence from the day it was done" {
  in_firm(firm => {
    id = firm.open("Okafor", since: -9)
    report = Report { done_on: march(-2), next: plan("File the petition", firm.lena_id, march(8)) }
    firm.lena.send(Server.steps.finish(id, Seen.of(firm.next(id).step), report))
    next = firm.next(id)
    expect next.step.plan == report.next and next.owner == "Lena"
    expect next.silence.days_so_far() == 3
  })
}

test "a step isn't finished without a proper next one, or on an impossible day" {
  in_firm(firm => {
    id = firm.open("Okafor", since: -9)
    before = firm.next(id)
    for (done_on, owner_id, due, message) in [
      (1, "nobody", 2, "Choose someone who works in the office."),
      (1, firm.ann_id[..], 0, "Choose today or a later date."),
      (2, firm.ann_id[..], 2, "That day hasn't come yet."),
      (-10, firm.ann_id[..], 2, "That's before the matter was last worked on."),
    ] {
      report = Report { done_on: march(done_on), next: plan("File", owner_id, march(due)) }
      expect firm.ann.send(Server.steps.finish(id, Seen.of(before.step), report)) fails e
        and e.message == message
    }

    expect firm.next(id) == before
  })
}

test "a caller who goes round the page can't leave out the next step" {
  in_firm(firm => {
    id = firm.open("Okafor")
    report = Report { done_on: march(1), next: plan("File", firm.ann_id, march(2)) }
    finishing = Server.steps.finish(id, Seen.of(firm.next(id).step), report)
    body = firm.ann.new_call(finishing).body
    for broken in [body.replace(`"File"`, `" "`), body.replace(`"next"`, `"nothing"`)] {
      expect firm.ann.post("/_calls/steps/finish", broken).status() == 400
    }

    expect anonymous().send(finishing) fails e and e.kind is :signed_out
    expect firm.ann.post("/_calls/steps/finish", body).status() == 200
  })
}

test "when both finish a step at once, one succeeds, and the other is told who" {
  in_firm(firm => {
    id = firm.open("Okafor")
    simulate(only: [], () => {
      (seen, people) =
        (Seen.of(firm.next(id).step), [("Lena", copy firm.lena), ("Ann", copy firm.ann)])
      refusals = tasks.map_index(2, i => {
        (name, client) = people[i]
        report = Report { done_on: march(1), next: plan("{name}'s idea", firm.ann_id, march(2)) }
        client.send(Server.steps.finish(id, seen, report)) catch e { return e.message }
        ""
      })

      winner = people[refusals.find("") else panic("both were refused")].0
      expect refusals.sorted()
        == ["", "{winner} has already finished this step. The next one is “{winner}'s idea”."]
      expect firm.next(id).step
        == Step { number: 2, plan: plan("{winner}'s idea", firm.ann_id, march(2)) }
    })
  })
}

test "a step that's finished once stays finished once, through a power failure and a retry" {
  in_firm(firm => {
    id = firm.open("Okafor", since: -9)
    same_plan = firm.next(id).step.plan
    finishing = Server.steps.finish(id, Seen.of(firm.next(id).step), Report {
      done_on: march(1),
      next: same_plan,
    })

    retrying = firm.ann.with_header("idempotency-key", "k1")
    retrying.send(finishing)
    power_loss()
    start([])
    retrying.send(finishing)
    expect firm.ann.send(finishing) fails e and e.message.starts_with("Ann has already finished")
    expect firm.next(id).step.number == 2 and firm.next(id).silence.since == march(1)
  })
}
