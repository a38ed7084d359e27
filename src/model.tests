// Random weeks at the office, played on the real server and on a plain model of the brief.
import calls { Edit, Seen }
import server/scenarios { kill, move_clock, start }
import ./account { signed_in }
import ./agenda
import ./closing { Reopening }
import ./fixtures { Firm, details, in_firm, march, plan }
import ./matters
import ./steps

type Days = Int where 0 <= it <= 12

type Move =
  | let_days_pass(Days)
  | finish(done_ago: Days, due_in: Days)
  | take_back
  | replan(to_lawyer: Bool, due_in: Days)
  | set_limit(Days)
  | close_or_reopen(due_in: Days)
  | restart

// Days are counted as `march` counts them. `worked` has each day on which work was done.
data Model {
  today: Int = 1,
  limit: Int = 5,
  worked: List<Int> = [1],
  due: Int = 1,
  is_open: Bool = true,
  due_before_finish: Int? = none,  // It's there only if the latest change was a finish.
}

fn Model.last_worked(self) -> Int { @worked.max() else panic("it was opened") }

// Makes the move in both, and expects the server to refuse just what the model does.
fn Model.play(edit self, edit firm: Firm, id: Str, move: Move) {
  match move {
    :let_days_pass(days) => {
      move_clock(24h * days)
      (firm.lena, firm.ann) = (signed_in("lena"), signed_in("ann"))  // A session lasts 30 days.
      @today += days
    }
    :finish(ago, due_in) if @is_open => @finish(firm, id, @today - ago, @today + due_in)
    :take_back => @take_back(firm, id)
    :replan(to_lawyer, due_in) if @is_open => @replan(firm, id, to_lawyer, @today + due_in)
    :set_limit(days) => @set_limit(firm, id, days + 1)
    :close_or_reopen(due_in) => @close_or_reopen(firm, id, @today + due_in)
    :restart => {
      kill()
      start([])
    }
    else => {}
  }
}

fn Model.finish(edit self, firm: Firm, id: Str, done_on: Int, due: Int) {
  was_refused = firm.finish(id, "Call", done_on: done_on, due: due) fails _
  expect was_refused == (done_on < @last_worked())
  if was_refused { return }
  @worked.push(done_on)
  (@due_before_finish, @due) = (@due, due)
}

fn Model.take_back(edit self, firm: Firm, id: Str) {
  revision = firm.ann.send(Server.matters.one(id)).revision
  was_refused = firm.ann.send(Server.steps.take_back(id, revision)) fails _
  expect was_refused == (@due_before_finish is none)
  @due = @due_before_finish.take() else return
  _ = @worked.pop()
}

fn Model.replan(edit self, firm: Firm, id: Str, to_lawyer: Bool, due: Int) {
  owner_id = if to_lawyer { firm.lena_id } else { firm.ann_id }
  if due != @due or owner_id != firm.next(id).step.plan.owner_id { @due_before_finish = none }
  firm.replan(id, owner_id, due)
  @due = due
}

fn Model.set_limit(edit self, firm: Firm, id: Str, limit: Int) {
  change = Edit.of(details("Okafor", limit: @limit), details("Okafor", limit: limit))
  _ = firm.lena.send(Server.matters.edit_details(id, change))
  if limit != @limit { @due_before_finish = none }
  @limit = limit
}

fn Model.close_or_reopen(edit self, firm: Firm, id: Str, due: Int) {
  if @is_open {
    firm.close(id)
  } else {
    revision = firm.lena.send(Server.matters.one(id)).revision
    reopening = Reopening { next: plan("Call", firm.ann_id, march(due)) }
    firm.lena.send(Server.closing.reopen(id, Seen.of(revision), reopening))
  }

  (@is_open, @due, @due_before_finish) = (not @is_open, due, none)
}

fn Model.compare(self, firm: Firm, id: Str) {
  day = firm.ann.send(Server.agenda.today())
  is_too_quiet = max(@today, @due) - @last_worked() > @limit
  expect day.open_count == Int(@is_open)
  expect day.due.size == Int(@is_open and @due <= @today)
  expect day.coming_up.size == Int(@is_open and @today < @due <= @today + 7)
  expect day.too_quiet.size == Int(@is_open and is_too_quiet)
  if @is_open {
    expect firm.next(id).silence.days_so_far() == @today - @last_worked()
  }
}

test "the day's lists agree with a plain model, whatever is done" (moves: [Move; 24])
    with scenarios {
  set_time_limit(5m)
  in_firm(new_firm => {
    var firm = copy new_firm, model = Model {}
    id = firm.open("Okafor", limit: 5)
    for move in moves {
      model.play(edit firm, id, move)
      model.compare(firm, id)
    }
  })
}
