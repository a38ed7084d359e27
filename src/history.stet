// What has happened to a matter, and what the office has got done today.
import time { Date }
import server/backend { Now, User }
import ./access
import ./matter { Event, Finish }
import ./state { State }

pub data Line {
  key revision: Int,
  day: Date,
  author: Text,
  event: Event,
  is_taken_back: Bool,
  is_undone: Bool,
}

// The newest line is first. Events name people by their ids, and `names` has those.
pub data History { lines: List<Line>, names: Map<Text, Text> }

export query of_matter(user: User, db: State, id: Text) -> History {
  viewer = access.viewer(db, user)
  var lines = List<Line>()
  for i, entry in reverse viewer.history(db, id) {
    newer = copy lines.last()?.event
    lines.push(Line {
      revision: i + 1,
      day: db.date_at(entry.at),
      author: db.name_of(entry.author_id),
      event: entry.event,
      is_taken_back: entry.event is :finished(finish) and is_taken_back(db, id, i + 1, finish),
      is_undone: newer is some(:step_put_back(_, _) | :deadline_put_back(_, _, _, _)),
    })
  }

  History { lines, names: Map.of(db.people.all().keys(), it => (Text(it), Text(db.name_of(it)))) }
}

// A finished step only comes back by the taking back of its finish, and may then be finished again.
fn is_taken_back(db: State, id: Str, revision: Int, finish: Finish) -> Bool {
  returns = db.history.all_with_key(it => it.came_back, (id, finish.step.number))
  returns.after((id, revision)).limit(1).count() > 0
}

pub data Done { matter_id: Text, revision: Int, at: Moment, label: Text, task: Text, author: Text }

// Newest first. Those that were taken back are left out.
export query done_today(user: User, db: State, now: Now) -> List<Done> {
  viewer = access.viewer(db, user)
  var done = List<Done>()
  for (id, revision) in db.history.all_with_key(it => it.done_on, db.date_at(now)).keys() {
    entry = viewer.entry(db, id, revision) else panic("the office can read every entry")
    :finished(finish) = entry.event else panic("only a finish has a day that it was done")
    if is_taken_back(db, id, revision, finish) { continue }
    done.push(Done {
      matter_id: id,
      revision,
      at: entry.at,
      label: viewer.matter(db, id).details.label,
      task: finish.step.plan.task,
      author: db.name_of(entry.author_id),
    })
  }

  done.sorted_by(it => it.at).reversed()
}
