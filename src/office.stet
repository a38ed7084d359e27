// What every form needs to know about the office, and the time zone that decides what day it is.
import calls { Edit }
import time { Date }
import tzdata
import server/backend { Now, Staff, User }
import ../share/attempt { Attempt }
import ./access
import ./first_lawyer { starting_name }
import ./state { database, State }

pub data Colleague { key id: Text, name: Text }

// `colleagues` are those who can be given a step, including the user.
pub data Office { today: Date, my_id: Text, is_lawyer: Bool, colleagues: List<Colleague> }

export query overview(user: User, db: State, now: Now) -> Office {
  viewer = access.viewer(db, user)
  ids = db.people.all().keys().filter(id => db.works_here(id))
  Office {
    today: db.date_at(now),
    my_id: viewer.id,
    is_lawyer: viewer.role is :lawyer,
    colleagues: ids.map(id => Colleague { id, name: db.name_of(id) }).sorted_by(it => it.name[..]),
  }
}

pub type Chore = set_time_zone | invite_assistant | enter_name

// An invitation counts unless it was withdrawn. Someone who still has the starting name was added
// at start-up, as after a mistyped ADMIN_EMAIL, and wasn't invited.
export query setup_left(staff: Staff) -> List<Chore> {
  db = database.state()
  others = database.members().list().items.filter(it => it.id != staff.id)
  Chore.all.filter(chore => match chore {
    :set_time_zone => db.time_zone is none
    :invite_assistant => others.all(it => db.name_of(it.id) == starting_name)
    :enter_name => db.name_of(staff.id) == starting_name
  })
}

export query time_zone(_: Staff, db: State) -> Text { db.time_zone else "UTC" }

export query time_zones(_: Staff) -> List<Text> { tzdata.names() }

export mutation set_time_zone(
  _: Staff,
  edit db: State,
  change: Edit<Text>,
  _attempt: Attempt = "",
) -> Text {
  name = change.over(db.time_zone else "UTC")
  if tzdata.load(name) is none { fail calls.invalid("Choose a time zone from the list.") }
  db.time_zone = name
  name
}
