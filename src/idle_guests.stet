// A guest who has had no seat anywhere for 30 days is removed.
//
// Becoming a guest, or losing any seat, puts someone's check off until 30 days from then. So if
// they have no seat when it's due, they've had none for all that time.
import server/backend { Tx }
import server/jobs
import server/members
import ./state { database, GuestChecks, State }

const life_without_seat = 24h * 30

pub fn check_later(edit checks: GuestChecks, user_ids: [Text], now: Moment) {
  claim every id: Text {
    checks.row(id) == if user_ids.has(id) { now + life_without_seat } else { (old checks).row(id) }
  }

  for id in user_ids { checks.put(id, now + life_without_seat) }
}

pub fn add_jobs(edit router: backend.Router) {
  router.background(
    () => jobs.when_due(database, db => db.guest_checks.times(it => it.due), check_guest)
  )
  members.on_removed(edit router, database, forget_name)
}

pub fn check_guest(edit db: State, edit tx: Tx, id: Text) {
  claim before members.remove_account(_, removed, _, _) {
    removed == id
      and (old tx).members.get(id)?.guest == true
      and (old db).guest_checks.row(id) is some(due)
      and due <= (old tx).now
      and every code: Text { not (old db).is_seated(code, id) }
  }

  due = db.guest_checks.get(id) else return
  if tx.now < due { return }
  tx.allow_when_full()
  db.guest_checks.remove(id)
  member = tx.members.get(id) else return forget_name(edit db, edit tx, id)
  if member.guest and not db.has_a_seat(id) {
    members.remove_account(edit tx, id, members.allowed_by_app(), database)
  }
}

// A removed guest's name stays while a parade shows it, and is looked at again every 30 days.
fn forget_name(edit db: State, edit tx: Tx, id: Str) {
  require tx.members.get(id) is none

  if db.has_a_seat(id) or db.is_in_a_parade(id) {
    check_later(edit db.guest_checks, [id], tx.now)
  } else {
    db.names.remove(id)
  }
}
