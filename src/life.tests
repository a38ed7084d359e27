import ./fixtures { details, march, plan, terms }
import ./matter { Step }

fn record(edit changes: List<Change>, after: Matter, event: Event) {
  entry = Entry { at: march(1).start_of_day(), author_id: "ann", event }
  before = copy changes.last()?.after
  origin = if before is some(was) { origin_of(changes, was) } else { none }
  previous = copy changes.last()?.entry
  standing_finishes = changes.sum(finishes_added)
  changes.push(Change { before, after, origin, previous, entry, standing_finishes })
}

// The proofs would say nothing if no matter could meet their conditions.
test "a real matter's changes, of every kind, are a life" {
  call = plan("Call", "ann", march(3))
  var saved = Matter(details("Okafor"), march(1), call), changes = List<Change>()
  record(edit changes, saved, :opened(march(1), call))
  first_step = copy saved.next_step() else panic("it's open")
  for turn in 0..12 {
    event = match turn {
      0 => saved.add_deadline(terms("Hearing", 30))
      1 => saved.finish(march(2), "", call, meets: copy saved.deadlines)
      2 => saved.replan(plan("Write", "bo", march(9)))
      3 => saved.put_step_back(Step { number: 3, plan: call })
      4 => saved.take_back(first_step, march(1))
      5 => saved.change_deadline(0, terms("Trial", 40), "Adjourned")
      6 => saved.put_deadline_back(0, terms("Hearing", 30), "")
      7 => saved.strike_out(0, "Settled")
      8 => saved.close(march(4), "")
      9 => saved.set_details(details("Brandt"))
      10 => saved.backdate(march(0))
      else => saved.reopen(call)
    }

    record(edit changes, saved, event)
  }

  expect is_life(changes)
}
