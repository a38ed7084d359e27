// Moving all of one person's steps to another.
import server/backend { Tx }
import ./access { Viewer }
import ./matter { Plan }
import ./state { State }

// Each step keeps its date, and its matter's history records the change of owner.
pub fn take_over_steps(edit db: State, tx: Tx, heir: Viewer, leaver_id: Str) {
  require heir.id != leaver_id
  claim if succeeds { db.matters.count_by(it => it.step_owner, leaver_id) == 0 }
  claim if succeeds {
    every id: Text { db.saved_matter(id)?.next_step()?.plan.owner_id != leaver_id }
  }

  spec start = copy db
  ids = db.matters.all_with_key(it => it.step_owner, leaver_id).keys()
  for done, id in ids {
    // These let `State.rules` be proved, by saying what the loop has done to each table so far.
    invariant every i in done..ids.size { db.matters.row(ids[i]) == start.matters.row(ids[i]) }
    invariant every i in 0..done { was_replanned(start, db, tx, heir, ids[i]) }
    invariant every key: Text {
      db.matters.row(key) == start.matters.row(key) or was_replanned(start, db, tx, heir, key)
    }

    invariant every key: (Text, Int) {
      db.history.row(key) == start.history.row(key)
        or (start.history.row(key) is none
          and was_replanned(start, db, tx, heir, key.0)
          and heir.find(db, key.0)?.revision == key.1)
    }

    spec earlier = copy db
    take_over_step(edit db, tx, heir, id)
    prove was_replanned(start, db, tx, heir, id)
    prove every key: Text {
      if key != id and was_replanned(start, earlier, tx, heir, key) {
        was_replanned(start, db, tx, heir, key)
      }
    }
  }

  // Each of the leaver's rows has been replanned, so the index has none left under their id.
  spec left = db.matters.rows_with(it => it.step_owner, leaver_id)
  prove every key: Text {
    if ids.has(key) { was_replanned(start, db, tx, heir, key) }
  }

  prove every key: Text {
    if was_replanned(start, db, tx, heir, key) { not left.has(key) }
  }

  prove every key: Text { not left.has(key) }
}

fn take_over_step(edit db: State, tx: Tx, heir: Viewer, id: Str) {
  claim if succeeds { was_replanned(old db, db, tx, heir, id) }
  claim if succeeds { db.matters.differs_only_at(old db.matters, id) }
  claim if succeeds {
    heir.find(db, id) is some(changed)
      and (old db).history.row((id, changed.revision)) is none
      and db.history.differs_only_at(old db.history, (id, changed.revision))
  }

  var saved = heir.matter(db, id)
  step = saved.next_step() else panic("only an open matter has an owner")
  event = saved.replan(Plan { ..step.plan, owner_id: heir.id })
  heir.save(edit db, tx, id, saved, event)
}

spec fn was_replanned(start: State, db: State, tx: Tx, heir: Viewer, id: Str) -> Bool {
  was = heir.find(start, id) else return false
  now = heir.find(db, id) else return false
  entry = heir.entry(db, id, now.revision) else return false
  old_step = was.next_step() else return false
  new_step = now.next_step() else return false
  now.revision == was.revision + 1
    and now.silent_since == was.silent_since
    and now.details == was.details
    and now.deadlines == was.deadlines
    and new_step.number == old_step.number
    and new_step.revision == now.revision
    and new_step.postponements == old_step.postponements
    and new_step.plan == Plan { ..old_step.plan, owner_id: heir.id }
    and entry.event == :replanned(old_step.plan, new_step.plan)
    and entry.author_id == tx.user_id
    and entry.at == tx.now
}
