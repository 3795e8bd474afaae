// Proves that errands stay private, by making each call in two worlds that differ in one hand.
// Nothing calls this.
import calls { Edit }
import server/backend { Now, Tx, User }
import server/private_rows { Private }
import ../share/errand { Hand }
import ../share/route { Direction }
import ./access
import ./account
import ./festivals { Withdrawal }
import ./idle_towns
import ./parades { TurnId }
import ./seats
import ./state { HandKey, State, UserName }
import ./town_list
import ./towns

// In the second world, the hand under `key` has these errands instead.
pub data Swap { key: HandKey, errands: Hand }

fn swapped(db: State, swap: Swap) -> State {
  var other = copy db
  if db.hands.get(swap.key) is some(stored) {
    other.hands.put(swap.key, Private(stored.owner, swap.errands))
  }

  other
}

// Until a parade ends, someone else's hand in it makes no difference to what a user is shown of any
// town, including its scores.
pub fn show_keeps_secret(db: State, swap: Swap, user: User, code: Text) -> ProofOnly<Bool>
    fails nothing {
  claim result

  has_ended = db.parades.get((swap.key.0, swap.key.1))?.route.has_ended() == true
  if db.hands.get(swap.key)?.owner == user.id or has_ended { return proof_only(true) }

  other = swapped(db, swap)
  listed = access.parades(db, user, code)
  first = answer(() => towns.show(user, db, code))
  prove identical(access.hands(other, user, code, listed), access.hands(db, user, code, listed))
  second = answer(() => towns.show(user, other, code))
  proof_only(identical(first, second))
}

// Every other query that's given the State. Add a case for each new one.
pub type Query =
  | find(Text)
  | mine
  | is_overdue(code: Text, number: Int)
  | hours_left(Text)
  | my_name

// No hand makes any difference to these, not even the user's own.
pub fn queries_ignore_hands(
  db: State,
  swap: Swap,
  user: User,
  now: Now,
  asked: Query,
) -> ProofOnly<Bool> fails nothing {
  claim result

  other = swapped(db, swap)
  match asked {
    :find(code) => agree(db, other, world => towns.find(user, world, code))
    :mine => agree(db, other, world => town_list.mine(user, world))
    :is_overdue(code, number) =>
      agree(db, other, world => parades.is_overdue(user, world, now, code, number))
    :hours_left(code) => agree(db, other, world => idle_towns.hours_left(user, world, now, code))
    :my_name => agree(db, other, world => account.my_name(user, world))
  }
}

fn agree<T, E>(db: State, other: State, ask: fn(State) -> T fails E) -> ProofOnly<Bool> {
  first = answer(() => ask(db))
  second = answer(() => ask(other))
  proof_only(identical(first, second))
}

// No hand makes any difference to a mutation's reply or refusal, or to what it saves in the other
// tables. Add a proof for each new mutation. `towns.open` has none, since its reply is drawn at
// random, so it just claims that it never opens a hand.
pub fn close_ignores_hands(edit trial: Trial, user: User, code: Text) -> ProofOnly<Bool>
    fails nothing {
  claim result

  trial.ends_alike((edit db, edit tx) => towns.close(user, edit db, edit tx, code))
}

pub fn expiry_ignores_hands(edit trial: Trial, code: Text) -> ProofOnly<Bool> fails nothing {
  claim result

  trial.ends_alike((edit db, edit tx) => idle_towns.expire(edit db, edit tx, code))
}

pub fn join_ignores_hands(edit trial: Trial, user: User, code: Text) -> ProofOnly<Bool>
    fails nothing {
  claim result

  trial.ends_alike((edit db, edit _tx) => seats.join(user, edit db, code))
}

pub fn set_locked_ignores_hands(
  edit trial: Trial,
  user: User,
  code: Text,
  is_locked: Bool,
) -> ProofOnly<Bool> fails nothing {
  claim result

  trial.ends_alike((edit db, edit _tx) => seats.set_locked(user, edit db, code, is_locked))
}

pub fn set_sitting_out_ignores_hands(
  edit trial: Trial,
  user: User,
  code: Text,
  is_out: Bool,
) -> ProofOnly<Bool> fails nothing {
  claim result

  trial.ends_alike((edit db, edit _tx) => seats.set_sitting_out(user, edit db, code, is_out))
}

pub fn leave_ignores_hands(
  edit trial: Trial,
  user: User,
  code: Text,
  agreed: Withdrawal?,
) -> ProofOnly<Bool> fails nothing {
  claim result

  trial.ends_alike((edit db, edit tx) => seats.leave(user, edit db, edit tx, code, agreed: agreed))
}

pub fn remove_ignores_hands(
  edit trial: Trial,
  user: User,
  code: Text,
  id: Text,
  agreed: Withdrawal?,
) -> ProofOnly<Bool> fails nothing {
  claim result

  trial.ends_alike(
    (edit db, edit tx) => seats.remove(user, edit db, edit tx, code, id, agreed: agreed)
  )
}

pub fn start_ignores_hands(
  edit trial: Trial,
  user: User,
  code: Text,
  number: Int,
) -> ProofOnly<Bool> fails nothing {
  claim result

  proof unfold parades.start
  proof unfold idle_towns.postpone
  trial.ends_alike((edit db, edit tx) => parades.start(user, edit db, edit tx, code, number))
}

pub fn start_festival_ignores_hands(
  edit trial: Trial,
  user: User,
  code: Text,
  number: Int,
  rounds: Int,
) -> ProofOnly<Bool> fails nothing {
  claim result

  proof unfold festivals.start
  proof unfold idle_towns.postpone
  trial.ends_alike(
    (edit db, edit tx) => festivals.start(user, edit db, edit tx, code, number, rounds)
  )
}

pub fn start_next_ignores_hands(
  edit trial: Trial,
  user: User,
  code: Text,
  number: Int,
) -> ProofOnly<Bool> fails nothing {
  claim result

  proof unfold idle_towns.postpone
  trial.ends_alike((edit db, edit tx) => festivals.start_next(user, edit db, edit tx, code, number))
}

pub fn call_off_ignores_hands(
  edit trial: Trial,
  user: User,
  code: Text,
  first: Int,
) -> ProofOnly<Bool> fails nothing {
  claim result

  trial.ends_alike((edit db, edit _tx) => festivals.call_off(user, edit db, code, first))
}

pub fn march_ignores_hands(
  edit trial: Trial,
  user: User,
  seen: TurnId,
  direction: Direction,
) -> ProofOnly<Bool> fails nothing {
  claim result

  trial.ends_alike((edit db, edit tx) => parades.march(user, edit db, edit tx, seen, direction))
}

pub fn skip_turn_ignores_hands(edit trial: Trial, user: User, seen: TurnId) -> ProofOnly<Bool>
    fails nothing {
  claim result

  trial.ends_alike((edit db, edit tx) => parades.skip_turn(user, edit db, edit tx, seen))
}

pub fn rename_ignores_hands(edit trial: Trial, user: User, name: Edit<UserName>) -> ProofOnly<Bool>
    fails nothing {
  claim result

  trial.ends_alike((edit db, edit _tx) => account.rename(user, edit db, name))
}

pub data Trial { db: State, swap: Swap, tx: Tx }

fn Trial.ends_alike<T, E>(
  edit self,
  mutate: fn(edit State, edit Tx) -> T fails E,
) -> ProofOnly<Bool> {
  (first, db) = outcome(copy @db, edit @tx, mutate)
  (second, other) = outcome(swapped(@db, @swap), edit @tx, mutate)
  proof_only(identical(first, second) and differ_only_in_hands(db, other))
}

fn outcome<T, E>(
  take db: State,
  edit tx: Tx,
  mutate: fn(edit State, edit Tx) -> T fails E,
) -> (Answer<T, E>, State) {
  reply = mutate(edit db, edit tx) catch refusal { return (:refused(refusal), db) }
  (:shown(reply), db)
}

spec fn differ_only_in_hands(db: State, other: State) -> Bool {
  identical(db.names, other.names)
    and identical(db.guest_checks, other.guest_checks)
    and identical(db.towns, other.towns)
    and identical(db.parades, other.parades)
    and identical(db.festivals, other.festivals)
}

// A refusal could give a secret away too, so it's compared like any other answer.
type Answer<T, E> = shown(T) | refused(E)

fn answer<T, E>(ask: fn() -> T fails E) -> Answer<T, E> {
  :shown(ask() catch refusal { return :refused(refusal) })
}
