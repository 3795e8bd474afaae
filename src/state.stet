// What the server saves, and the rules that it follows. Rows are held in memory, and each change is
// synced to a log on disk before the reply is sent.
import server/members
import server/private_rows { Private }
import server/saved_state
import server/store
import ../share/errand { Hand }
import ./parade { Parade }
import ./rules
import ./town { Town }

// A form shows the message that follows each `where`.
pub type UserName = Text
  where not it.is_blank() and it.char_count() <= 100, "Enter a name of up to 100 characters."

pub data TownIndexes { player: store.Index<Text> }

pub TownIndexes is store.Indexes<Text, Town> {
  fn add_keys(edit self, _code: Text, town: Town) {
    for id in town.players { @player.add(id) }
  }
}

pub type State {
  // By user id. Show these to others, and not email addresses.
  pub names: store.Table<Text, UserName> = store.Table(),
  pub towns: store.Table<Text, Town, store.InMemory, TownIndexes> = store.Table(),  // by code

  // By the town's code and the parade's number, which starts at 1.
  pub parades: store.Table<(Text, Int), Parade> = store.Table(),

  // By the parade's key and the player's id. Only `access.hand` can look inside one.
  pub hands: store.Table<(Text, Int, Text), Private<Hand>> = store.Table(),
}

pub State is store.Tables

pub const database = saved_state.Database<State>.new()

// Users sign in with an email address that they've shown is theirs. Their session is in a cookie.
pub const store_options: saved_state.Options = saved_state.Options {
  members: members.Options { token_transport: :cookie, names: :confirmed_emails },
}

pub State is saved_state.Stored {
  keeps_members = true
  keeps_jobs = true

  // This runs after every change, whichever mutation, job or sign-up made it. If a rule is broken,
  // nothing is saved. To add a rule, copy one of these, and test it in state.tests.
  fn rules(before: State, after: State, edit tx: saved_state.Tx) {
    // A new table won't compile until it's listed here. Give it a rule, or write `name: _`.
    State { names, towns, parades: _, hands: _ } = after

    only_own_name = names.all_changes(before.names, (member_id, _, _) => member_id == tx.user_id)
    kept_only_own_name = tx.keeps_rule("nobody sets someone else's name", only_own_name)
    proved require kept_only_own_name

    host_decides =
      towns.all_changes(before.towns, (_, was, now) => rules.host_decides(tx.user_id, was, now))
    kept_host_decides =
      tx.keeps_rule("only its host opens, hands over or closes a town", host_decides)
    proved require kept_host_decides

    seats_self =
      towns.all_changes(before.towns, (_, was, now) => rules.seats_only(tx.user_id, was, now))
    kept_seats_self = tx.keeps_rule("nobody is given a seat by someone else", seats_self)
    proved require kept_seats_self

    unseats_fairly = towns.all_changes(before.towns, (_, was, now) => {
      was?.host == tx.user_id or rules.unseats_only(tx.user_id, was, now)
    })

    kept_unseats_fairly =
      tx.keeps_rule("only a player or their host gives up their seat", unseats_fairly)
    proved require kept_unseats_fairly
  }
}
