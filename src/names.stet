// The names that players go by, and the checks that keep them legible and apart.
import calls
import json
import server/backend { User }
import ../share/player_name { is_legible, name_taken, names_match }
import ./access
import ./state { Names, State, UserName }
import ./town { Town }

// A name that's already saved may not be one of these.
pub type NewName = UserName
  where is_legible(it), "Enter a name that can be seen, with no control characters."

// A rename can't take a NewName, since it may keep a saved one, but it's refused in the same words.
// A `where` can't name a constant as its message, so the build reads this one back from the type.
const illegible_name = refusal_of("a\nb")

fn refusal_of(name: Str) -> Text {
  _ = json.decode<NewName>(json.encode(name)) catch error { return "{error.reason}" }
  panic("that's a legible name")
}

pub fn name_of(names: Names, user_id: Str) -> UserName {
  names.get(user_id) else panic("every way of joining saves a name")
}

pub fn check_rename(db: State, user: User, old_name: Str, new_name: Str) {
  if not is_legible(new_name) { fail calls.invalid(illegible_name) }

  // A name that matches the old one makes no match that wasn't there.
  if not names_match(old_name, new_name) {
    check_name_is_free(db.names, access.own_towns(db, user), user, new_name)
  }
}

pub fn check_name_is_free(names: Names, towns: [Town], user: User, name: Str) {
  // A refusal names one of these towns, in which someone else really has the name.
  claim if fails refusal {
    any town in towns {
      refusal.message == "Someone in {town.name} already has this name."
        and any id in town.players {
          id != user.id and names.row(id) is some(theirs) and names_match(theirs, name)
        }
    }
  }

  clash = towns.first_where(town => is_taken(names, town, user, name)) else return
  fail calls.invalid("Someone in {clash.name} already has this name.").with_code(name_taken)
}

fn is_taken(names: Names, town: Town, user: User, name: Str) -> Bool {
  town.players.any(id => id != user.id and names_match(name_of(names, id), name))
}
