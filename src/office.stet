// What every form needs to know about the office, and the time zone that decides what day it is.
import calls { Edit }
import time { Date }
import tzdata
import server/backend { Now, Staff, User }
import ./access
import ./state { State }

pub data Colleague { key id: Text, name: Text }

// `colleagues` are those who can be given a step, including the user.
pub data Office {
  today: Date,
  has_time_zone: Bool,
  my_id: Text,
  is_lawyer: Bool,
  colleagues: List<Colleague>,
}

export query overview(user: User, db: State, now: Now) -> Office {
  viewer = access.viewer(db, user)
  ids = db.people.all().keys().filter(id => db.works_here(id))
  Office {
    today: db.date_at(now),
    has_time_zone: db.time_zone is not none,
    my_id: viewer.id,
    is_lawyer: viewer.role is :lawyer,
    colleagues: ids.map(id => Colleague { id, name: db.name_of(id) }).sorted_by(it => it.name[..]),
  }
}

export query time_zone(_: Staff, db: State) -> Text { db.time_zone else "UTC" }

export query time_zones(_: Staff) -> List<Text> { tzdata.names() }

export mutation set_time_zone(_: Staff, edit db: State, change: Edit<Text>) -> Text {
  name = change.over(db.time_zone else "UTC")
  if tzdata.load(name) is none { fail calls.invalid("Choose a time zone from the list.") }
  db.time_zone = name
  name
}
