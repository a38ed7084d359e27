// What has happened to a matter, and what the office has got done today.
import time { Date }
import server/backend { Now, User }
import ./access
import ./matter { Event }
import ./state { State }

pub data Line { key revision: Int, day: Date, author: Text, event: Event, is_taken_back: Bool }

// The newest line is first. Events name people by their ids, and `names` has those.
pub data History { lines: List<Line>, names: Map<Text, Text> }

export query of_matter(user: User, db: State, id: Text) -> History {
  viewer = access.viewer(db, user)
  var lines = List<Line>()
  for i, entry in reverse viewer.history(db, id) {
    lines.push(Line {
      revision: i + 1,
      day: db.date_at(entry.at),
      author: db.name_of(entry.author_id),
      event: entry.event,
      is_taken_back: lines.last()?.event is some(:taken_back(_)),
    })
  }

  History { lines, names: Map.of(db.people.all().keys(), it => (Text(it), Text(db.name_of(it)))) }
}

pub data Done { matter_id: Text, revision: Int, at: Moment, label: Text, task: Text, author: Text }

// Newest first. Those that were taken back are left out.
export query done_today(user: User, db: State, now: Now) -> List<Done> {
  viewer = access.viewer(db, user)
  var done = List<Done>()
  for (id, revision) in db.history.all_with_key(it => it.done_on, db.date_at(now)).keys() {
    if viewer.entry(db, id, revision + 1)?.event is some(:taken_back(_)) { continue }
    entry = viewer.entry(db, id, revision) else panic("the office can read every entry")
    :finished(finish) = entry.event else panic("only a finish has a day that it was done")
    done.push(Done {
      matter_id: id,
      revision,
      at: entry.at,
      label: viewer.matter(db, id).details.label,
      task: finish.step.plan.task,
      author: db.name_of(entry.author_id),
    })
  }

  done.sorted_by(it => it.at).reversed()
}
