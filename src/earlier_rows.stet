// Earlier releases saved no times for towns or guests, so theirs count from when this one first
// runs. A later start finds nothing left to do.
import server/rules
import ./idle_guests
import ./idle_towns
import ./state { database, State }
import ./town { Town }

const rows_per_change = 1_000

pub fn give_times() {
  saved = database.state()
  var codes = List<Text>()
  for row in saved.towns.all() {
    if row.value().expires is none { codes.push(row.key()) }
  }

  for batch in codes.chunks(rows_per_change) {
    database.change(rules.no_caller(), (db, tx) => time_towns(edit db, batch, tx.now))
  }

  var cursor: Text? = ""
  while cursor is some(after) {
    page = database.members().list(after, rows_per_change)
    ids = page.items
      .filter(member => member.guest and is_untimed(saved, member.id))
      .map(it => it.id)
    if not ids.is_empty() {
      database.change(
        rules.no_caller(),
        (db, tx) => idle_guests.check_later(edit db.guest_checks, ids, tx.now),
      )
    }

    cursor = page.next
  }
}

fn is_untimed(db: State, guest_id: Text) -> Bool {
  not db.guest_checks.has(guest_id) and not db.has_a_seat(guest_id)
}

fn time_towns(edit db: State, codes: [Text], now: Moment) {
  for code in codes {
    invariant every key: Text {
      is_same_but_for_time((old db).towns.row(key), db.towns.row(key))
    }

    town = db.towns.get(code) else continue
    if town.expires is not none { continue }
    life = if db.parades.has((code, 1)) {
      idle_towns.life_after_play
    } else {
      idle_towns.life_unplayed
    }

    db.towns.put(code, Town { ..town, expires: now + life })
  }
}

spec fn is_same_but_for_time(was: Town?, now: Town?) -> Bool {
  later = now else return was is none
  was is some(earlier) and identical(later, Town { ..earlier, expires: later.expires })
}
