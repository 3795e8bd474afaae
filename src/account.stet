// Joining, signing in, and a user's own account.
import calls { Edit }
import server/backend { Password, Session, User }
import server/email_codes
import server/members
import server/rate
import ../share/player_name { names_match }
import ./account_mail
import ./idle_guests
import ./names { check_rename, name_of, NewName }
import ./state { database, State, UserName }

export query my_name(user: User, db: State) -> UserName { name_of(db.names, user.id) }

export query is_guest(user: User?) -> Bool by anyone {
  user is some(caller) and database.members().get(caller.id)?.guest == true
}

export mutation rename(user: User, edit db: State, name: Edit<UserName>) -> UserName {
  // Nobody in any of their towns gains a namesake.
  claim if succeeds and (old db).names.row(user.id) is some(was) {
    every code: Text, other: Text {
      if db.is_seated(code, user.id)
          and db.is_seated(code, other)
          and other != user.id
          and db.names.row(other) is some(theirs) {
        not names_match(theirs, result) or names_match(theirs, was)
      }
    }
  }

  old_name = name_of(db.names, user.id)
  new_name = name.over(old_name)
  if new_name == old_name { return old_name }
  check_rename(db, user, old_name, new_name)
  db.names.put(user.id, new_name)
  new_name
}

// Stet's own limit counts guests and accounts separately, and this one counts them together.
const sign_ups = rate.Rate { name: "sign_ups", n: 60, per: 1h, burst: 60 }

// Mail to strangers could get the site's mail blocked. This is apart from the sign-ups.
const code_requests = rate.Rate { name: "code_requests", n: 60, per: 1h, burst: 60 }

fn count_against(limit: rate.Rate, session: Session) {
  rate.enforce(limit, "{session.request.source()}")
}

// A guest needs only a name, so a friend who is sent a link can play at once.
export mutation become_guest(edit session: Session, name: NewName) by anyone {
  safe to repeat

  count_against(sign_ups, session)
  session.response = members.sign_up_as_guest(
    session.request,
    members.allow_guests(),
    database,
    (draft, guest) => {
      draft.state.names.insert(guest.id, name)
      idle_guests.check_later(edit draft.state.guest_checks, [guest.id], draft.tx.now)
      backend.signed_in(guest.id)
    },
  )
}

// The page calls this twice: the first call mails a code, and the second brings it. Without that, a
// stranger could take someone's address. The function that's passed last runs in the transaction
// that adds the user.
export mutation join(
  edit session: Session,
  name: NewName,
  email: Text,
  password: Password,
  code: Text?,
) by anyone {
  safe to repeat

  // It asks for one mail at most, and only once the caller's address has paid for that.
  claim email_codes.request.calls.size <= 1
  claim before email_codes.request() {
    any rate.enforce(limit, key, n) returned _ {
      limit == code_requests and key == "{(old session).request.source()}" and n == 1
    }
  }

  account_mail.check_can_send()
  count_against(if code is none { code_requests } else { sign_ups }, session)
  backend.sign_up_with_code(edit session, email, password, code, database, (draft, user) => {
    draft.state.names.insert(user.id, name)
  })
}

export mutation sign_in(edit session: Session, email: Text, password: Password) by anyone {
  safe to repeat

  backend.sign_in(edit session, email, password, database)
}

export mutation change_password(
  edit session: Session,
  user: User,
  old_password: Password,
  new_password: Password,
) {
  backend.change_password(edit session, user, old_password, new_password, database, (_, _) => {})
}
