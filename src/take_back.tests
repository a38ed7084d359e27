// The lawyer's taking back of a finish that other changes have followed.
import calls { Edit }
import server/scenarios { TestClient, move_clock }
import ./fixtures { Firm, details, in_firm, march, plan }
import ./agenda
import ./history
import ./matters
import ./steps

with scenarios

fn take_back(firm: Firm, by: TestClient, id: Str) {
  by.send(Server.steps.take_back(id, firm.revision(id)))
}

// Oldest first.
fn marks(firm: Firm, id: Str) -> List<Bool> {
  firm.lena.send(Server.history.of_matter(id)).lines.reversed().map(it => it.is_taken_back)
}

test "the lawyer takes back a false finish, though a postponement and an edit came after it" {
  in_firm(firm => {
    move_clock(48h)
    id = firm.open("Marsh will", limit: 10, since: -20, due: 5)
    firm.finish(id, "Check for a reply", done_on: 3, due: 8)
    firm.replan(id, firm.ann_id, 9)
    relabeling = Edit.of(details("Marsh will", limit: 10), details("Marsh estate", limit: 10))
    _ = firm.ann.send(Server.matters.edit_details(id, relabeling))
    expect take_back(firm, firm.ann, id) fails _

    take_back(firm, firm.lena, id)
    next = firm.next(id)
    expect next.step.plan == plan("Call the client", firm.ann_id, march(5))
    expect (next.label[..], next.silence.days_so_far()) == ("Marsh estate", 23)
    expect firm.lena.send(Server.agenda.today()).too_quiet == [next]
    expect marks(firm, id) == [false, true, false, false, false]
    expect firm.lena.send(Server.history.done_today()).is_empty()
  })
}
