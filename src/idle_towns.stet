// A town that nobody plays in is deleted, so that a stranger can't fill the server for good.
import server/backend { Now, Tx, User }
import server/jobs
import ./access
import ./rules
import ./state { database, State }
import ./towns

// How long a town lasts from when it's opened, and from its latest start or block.
pub const life_unplayed = 24h * 14
pub const life_after_play = 24h * 90
const warning_time = 24h * 7

// In a town's last seven days, returns its whole hours left, and otherwise none. The page asks
// this, since its own clock may be wrong.
export query hours_left(user: User, db: State, now: Now, code: Text) -> Int? {
  left = (try access.own_town(db, user, code).expires) - now
  if left > warning_time { none } else { max(left.ms(), 0) / 1h.ms() }
}

pub fn postpone(edit db: State, code: Text, now: Moment) {
  claim every key: Text {
    rules.keeps_seat_order((old db).towns.row(key), db.towns.row(key))
  }

  claim every key: Text, id: Text { db.is_seated(key, id) == (old db).is_seated(key, id) }

  _ = db.towns.update(code, town => { town.expires = now + life_after_play })
}

pub fn add_job(edit router: backend.Router) {
  router.background(() => jobs.when_due(database, db => db.towns.times(it => it.expires), expire))
}

pub fn expire(edit db: State, edit tx: Tx, code: Text) {
  claim if (old db).towns.row(code)?.expires is some(time) and time <= tx.now {
    db.towns.row(code) is none
  }

  town = db.towns.get(code) else return
  if town.expires is some(time) and time <= tx.now { towns.delete(edit db, edit tx, code, town) }
}
