// The tests that `State.rules` applies to each row that changes. `actor` made the change. `was` is
// none for a row that's being added, and `now` is none for one that's being removed.
import ./town { Town }

pub fn host_decides(actor: Str, was: Town?, now: Town?) -> Bool {
  town = was else return now?.host == actor
  town.host == actor or now?.host == town.host
}

pub fn seats_only(actor: Str, was: Town?, now: Town?) -> Bool {
  town = now else return true
  town.players.all(id => id == actor or has_seat(was, id))
}

pub fn unseats_only(actor: Str, was: Town?, now: Town?) -> Bool {
  town = was else return true
  town.players.all(id => id == actor or has_seat(now, id))
}

fn has_seat(town: Town?, id: Text) -> Bool { town is some(found) and found.players.has(id) }
