// Proves that errands stay private. Nothing calls this.
import server/backend { User }
import server/private_rows { Private }
import ../share/errand { Hand }
import ./access
import ./state { HandKey, State }
import ./town_view { TownView }
import ./towns

// Until a parade ends, swapping someone else's hand in it for any other makes no difference to what
// a user is shown of any town, including its scores.
pub fn keeps_errands_secret(
  edit db: State,
  user: User,
  code: Text,
  key: HandKey,
  other: Hand,
) -> ProofOnly<Bool> fails nothing {
  claim result

  stored = db.hands.get(key) else return proof_only(true)
  has_ended = db.parades.get((key.0, key.1))?.route.has_ended() == true
  if stored.owner == user.id or has_ended { return proof_only(true) }

  before = answer(() => towns.show(user, db, code))
  spec hands_before = access.hands(db, user, code, access.parades(db, user, code))
  db.hands.put(key, Private(stored.owner, other))
  prove identical(access.hands(db, user, code, access.parades(db, user, code)), hands_before)
  after = answer(() => towns.show(user, db, code))
  proof_only(identical(before, after))
}

// A refusal could give a secret away too, so it's compared like any other answer.
type Answer<T, E> = shown(T) | refused(E)

fn answer<T, E>(ask: fn() -> T fails E) -> Answer<T, E> {
  :shown(ask() catch refusal { return :refused(refusal) })
}
