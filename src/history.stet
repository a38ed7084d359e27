// What has happened to a matter.
import time { Date }
import server/backend { User }
import ./access
import ./matter { Event }
import ./state { State }

pub data Line { key revision: Int, day: Date, author: Text, event: Event, is_taken_back: Bool }

// The newest line is first. Events name people by their ids, and `names` has those.
pub data History { lines: List<Line>, names: Map<Text, Text> }

export query of_matter(user: User, db: State, id: Text) -> History {
  viewer = access.viewer(db, user)
  var lines = List<Line>()
  for i, entry in reverse viewer.history(db, id) {
    lines.push(Line {
      revision: i + 1,
      day: db.date_at(entry.at),
      author: db.name_of(entry.author_id),
      event: entry.event,
      is_taken_back: lines.last()?.event is some(:taken_back(_)),
    })
  }

  History { lines, names: Map.of(db.people.all().keys(), it => (Text(it), Text(db.name_of(it)))) }
}
