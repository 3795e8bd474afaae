// What the server saves, and the rules that it follows. Rows are held in memory, and each change is
// synced to a log on disk before the reply is sent.
import server/members
import server/private_rows { Private }
import server/saved_state
import server/store
import ../share/errand { Hand }
import ./festival { Festival }
import ./parade { Parade }
import ./rules
import ./town { Town }

// A form shows the message that follows each `where`.
pub type UserName = Text
  where not it.is_blank() and it.char_count() <= 30, "Enter a name of up to 30 characters."

// By user id. Players are shown these, and never each other's email addresses.
pub type Names = store.Table<Text, UserName>

pub data TownIndexes { player: store.Index<Text>, host: store.Index<Text>, expires: store.Due }

pub TownIndexes is store.Indexes<Text, Town> {
  fn add_keys(edit self, _code: Text, town: Town) {
    claim every id: Text {
      @player.has(id) == ((old @player).has(id) or town.players.has(id))
    }

    claim every id: Text { @host.has(id) == ((old @host).has(id) or town.host == id) }

    for id in town.players { @player.add(id) }
    @host.add(town.host)
    @expires.add(town.expires)
  }
}

// The town's code, and the parade's number, which starts at 1.
pub type ParadeKey = (Text, Int)

pub data ParadeIndexes { player: store.Index<Text> }

pub ParadeIndexes is store.Indexes<ParadeKey, Parade> {
  fn add_keys(edit self, _key: ParadeKey, parade: Parade) {
    claim every id: Text {
      @player.has(id) == ((old @player).has(id) or parade.players.has(id))
    }

    for id in parade.players { @player.add(id) }
  }
}

// By the key of each one's first parade.
pub type Festivals = store.Table<ParadeKey, Festival, store.InMemory, FestivalIndexes>

// A town can have just one festival with parades to start. The saved index calls that one open.
pub data FestivalIndexes { open_in: store.Index<Text> }

pub FestivalIndexes is store.Indexes<ParadeKey, Festival> {
  fn add_keys(edit self, key: ParadeKey, festival: Festival) {
    if festival.has_parades_to_start() { @open_in.add_unique(key.0) }
  }
}

// The parade's key, and then the player's id.
pub type HandKey = (Text, Int, Text)

// By user id, when to see whether someone is a guest who has no seat, and remove them if so.
pub type GuestChecks = store.Table<Text, Moment, store.InMemory, GuestCheckIndexes>

pub data GuestCheckIndexes { due: store.Due }

pub GuestCheckIndexes is store.Indexes<Text, Moment> {
  fn add_keys(edit self, _id: Text, time: Moment) { @due.add(time) }
}

pub type State {
  pub names: Names = store.Table(),
  pub guest_checks: GuestChecks = store.Table(),
  pub towns: store.Table<Text, Town, store.InMemory, TownIndexes> = store.Table(),  // by code
  pub parades: store.Table<ParadeKey, Parade, store.InMemory, ParadeIndexes> = store.Table(),
  pub festivals: Festivals = store.Table(),

  // Only `access.hand` can look inside one of these.
  pub hands: store.Table<HandKey, Private<Hand>> = store.Table(),
}

pub State is store.Tables

pub spec fn State.is_seated(self, code: Text, player_id: Text) -> Bool {
  @towns.row(code) is some(town) and town.players.has(player_id)
}

pub spec fn State.is_sitting_out(self, code: Text, player_id: Text) -> Bool {
  @towns.row(code) is some(town) and town.sitting_out.has(player_id)
}

pub fn State.has_a_seat(self, user_id: Text) -> Bool {
  claim if not result {
    every code: Text { not @is_seated(code, user_id) }
  }

  @towns.count_by(it => it.player, user_id) > 0
}

pub fn State.is_in_a_parade(self, user_id: Text) -> Bool {
  claim if not result {
    every key: ParadeKey { @parades.row(key)?.players.has(user_id) != true }
  }

  @parades.count_by(it => it.player, user_id) > 0
}

// This is none during a festival's final parade, though the festival is still under way then.
pub fn State.festival_with_parades_to_start(self, code: Text) -> (ParadeKey, Festival)? {
  claim if result is some((key, festival)) {
    key.0 == code
      and identical(@festivals.row(key), some(festival))
      and festival.has_parades_to_start()
  }

  claim every first: Int {
    if @festivals.row((code, first))?.has_parades_to_start() == true {
      result is some((key, _)) and key.1 == first
    }
  }

  @festivals.find(it => it.open_in, code)
}

pub const database = saved_state.Database<State>.new()

// A user is a guest, or signs in with an email address that they've shown is theirs.
pub const store_options: saved_state.Options = saved_state.Options {
  members: members.Options {
    token_transport: :cookie,
    names: :confirmed_emails,
    max_guests: 1_000_000,
  },
}

pub State is saved_state.Stored {
  keeps_members = true
  keeps_jobs = true

  // This runs after every change, whichever mutation, job or sign-up made it. If a rule is broken,
  // nothing is saved. `stet prove` also shows that no mutation breaks one.
  //
  // Each rule has one name, which is also that of its check in rules.stet and begins the title of
  // its test in state.tests. The three files have the same headings, in the same order.
  fn rules(before: State, after: State, edit tx: saved_state.Tx) {
    // A new table won't compile until it's listed here, as a reminder to give it rules.
    State { names: _, guest_checks: _, towns: _, parades: _, festivals: _, hands: _ } = after

    keep_rules_on_names(before, after, edit tx)
    keep_rules_on_towns(before, after, edit tx)
    keep_rules_on_seats(before, after, edit tx)
    keep_rules_on_parades(before, after, edit tx)
    keep_rules_on_turns(before, after, edit tx)
    keep_rules_on_hands(before, after, edit tx)
    keep_rules_on_idle_towns_and_guests(before, after, edit tx)
    keep_rules_on_festivals(before, after, edit tx)

    // The rules above are each about one change. This says what they add up to.
    if not tx.skips_proof {
      proved require if before.is_sound() { after.is_sound() }
    }
  }
}

// ## Names

fn keep_rules_on_names(before: State, after: State, edit tx: saved_state.Tx) {
  State { names, towns, .. } = after

  sets_own_name = tx.keeps_rule(
    "nobody sets someone else's name",
    names.all_changes(before.names, (id, _, now) => rules.sets_own_name(tx, id, now)),
  )
  proved require sets_own_name

  keeps_shown_name = tx.keeps_rule(
    "a name lasts as long as any seat or parade that shows it",
    names.all_changes(before.names, (id, _, now) => rules.keeps_shown_name(after, id, now)),
  )
  proved require keeps_shown_name

  saves_legible_name = tx.keeps_rule(
    "a new name is legible",
    names.all_changes(before.names, (_, _, now) => rules.saves_legible_name(now)),
  )
  proved require saves_legible_name

  seats_no_namesake = tx.keeps_rule(
    "no new seat makes two players' names match",
    towns.all_changes(before.towns, (_, was, now) => rules.seats_no_namesake(names, was, now)),
  )
  proved require seats_no_namesake

  renames_to_no_namesake = tx.keeps_rule(
    "no rename makes two players' names match",
    names.all_changes(before.names, (id, was, now) => {
      rules.renames_to_no_namesake(after, id, was, now)
    }),
  )
  proved require renames_to_no_namesake
}

// ## Towns

fn keep_rules_on_towns(before: State, after: State, edit tx: saved_state.Tx) {
  State { towns, .. } = after

  host_opens_and_closes = tx.keeps_rule(
    "only its host opens, hands over or closes a town before its time",
    towns.all_changes(before.towns, (_, was, now) => {
      rules.host_opens_and_closes(tx.user_id, tx.now, was, now)
    }),
  )
  proved require host_opens_and_closes

  hosts_at_most_ten = tx.keeps_rule(
    "nobody opens a town while hosting ten",
    towns.all_new_values(
      before.towns,
      town => town.host,
      host => rules.hosts_at_most_ten(after, host),
    ),
  )
  proved require hosts_at_most_ten

  host_sets_up = tx.keeps_rule(
    "only its host changes a town's name, grid or pace",
    towns.all_changes(before.towns, (_, was, now) => rules.host_sets_up(tx.user_id, was, now)),
  )
  proved require host_sets_up

  leaves_nothing = tx.keeps_rule(
    "closing a town deletes its parades, festivals and hands",
    towns.all_changes(before.towns, (code, _, now) => rules.leaves_nothing(after, code, now)),
  )
  proved require leaves_nothing
}

// ## Seats

fn keep_rules_on_seats(before: State, after: State, edit tx: saved_state.Tx) {
  State { towns, .. } = after

  seats_only_self = tx.keeps_rule(
    "nobody is given a seat by someone else",
    towns.all_changes(before.towns, (_, was, now) => rules.seats_only_self(tx.user_id, was, now)),
  )
  proved require seats_only_self

  host_locks = tx.keeps_rule(
    "a town starts unlocked, and only its host changes that",
    towns.all_changes(before.towns, (_, was, now) => rules.host_locks(tx.user_id, was, now)),
  )
  proved require host_locks

  respects_lock = tx.keeps_rule(
    "nobody gains a seat while the town is locked",
    towns.all_changes(before.towns, (_, was, now) => rules.respects_lock(was, now)),
  )
  proved require respects_lock

  unseats_fairly = tx.keeps_rule(
    "only a player or their host gives up their seat",
    towns.all_changes(before.towns, (_, was, now) => {
      rules.unseats_fairly(tx.user_id, tx.now, was, now)
    }),
  )
  proved require unseats_fairly

  keeps_seat_order = tx.keeps_rule(
    "seats stay in the order that people sat down",
    towns.all_changes(before.towns, (_, was, now) => rules.keeps_seat_order(was, now)),
  )
  proved require keeps_seat_order

  sits_out_only_self = tx.keeps_rule(
    "only a player decides whether they sit out",
    towns.all_changes(before.towns, (_, was, now) => {
      rules.sits_out_only_self(tx.user_id, was, now)
    }),
  )
  proved require sits_out_only_self

  keeps_marchers_seated = tx.keeps_rule(
    "nobody loses their seat while marching",
    towns.all_changes(before.towns, (code, was, now) => {
      rules.keeps_marchers_seated(after, code, was, now)
    }),
  )
  proved require keeps_marchers_seated
}

// ## Parades

fn keep_rules_on_parades(before: State, after: State, edit tx: saved_state.Tx) {
  State { parades, .. } = after

  starts_fairly = tx.keeps_rule(
    "only the host starts a parade, once the last has ended",
    parades.all_changes(before.parades, (key, was, now) => {
      rules.starts_fairly(tx.user_id, before, key, was, now)
    }),
  )
  proved require starts_fairly

  matches_town = tx.keeps_rule(
    "a parade starts with its town's players, grid and pace",
    parades.all_changes(before.parades, (key, was, now) => {
      rules.matches_town(before, after, key, was, now)
    }),
  )
  proved require matches_town

  passes_the_lead = tx.keeps_rule(
    "the first turn moves one seat on",
    parades.all_changes(before.parades, (key, was, now) => {
      rules.passes_the_lead(before, key, was, now)
    }),
  )
  proved require passes_the_lead

  keeps_parade = tx.keeps_rule(
    "a parade lasts as long as its town",
    parades.all_changes(before.parades, (key, _, now) => rules.keeps_parade(after, key, now)),
  )
  proved require keeps_parade
}

// ## Turns

fn keep_rules_on_turns(before: State, after: State, edit tx: saved_state.Tx) {
  State { parades, .. } = after

  is_left_to_its_players = tx.keeps_rule(
    "only its own players change a parade",
    parades.all_changes(before.parades, (_, was, now) => {
      rules.is_left_to_its_players(tx.user_id, was, now)
    }),
  )
  proved require is_left_to_its_players

  extends_in_turn = tx.keeps_rule(
    "only the current player extends the parade",
    parades.all_changes(before.parades, (_, was, now) => {
      rules.extends_in_turn(tx.user_id, was, now)
    }),
  )
  proved require extends_in_turn

  takes_one_turn = tx.keeps_rule(
    "a parade only goes forward, a turn at a time, until it ends",
    parades.all_changes(before.parades, (_, was, now) => rules.takes_one_turn(was, now)),
  )
  proved require takes_one_turn

  waits_for_player = tx.keeps_rule(
    "nobody loses their turn before their time is up",
    parades.all_changes(before.parades, (_, was, now) => rules.waits_for_player(tx.now, was, now)),
  )
  proved require waits_for_player

  skips_another = tx.keeps_rule(
    "nobody skips their own turn",
    parades.all_changes(before.parades, (_, was, now) => rules.skips_another(tx.user_id, was, now)),
  )
  proved require skips_another

  records_turn = tx.keeps_rule(
    "a turn records the way that the parade went",
    parades.all_changes(before.parades, (_, was, now) => rules.records_turn(was, now)),
  )
  proved require records_turn
}

// ## Hands

fn keep_rules_on_hands(before: State, after: State, edit tx: saved_state.Tx) {
  State { parades, hands, .. } = after

  deals_to_all = tx.keeps_rule(
    "everyone in a parade is dealt a hand of their own",
    parades.all_changes(before.parades, (key, was, now) => {
      rules.deals_to_all(after, key, was, now)
    }),
  )
  proved require deals_to_all

  deals_at_start = tx.keeps_rule(
    "hands are only dealt as a parade starts, to those in it",
    hands.all_changes(before.hands, (key, was, now) => {
      rules.deals_at_start(before, after, key, was, now)
    }),
  )
  proved require deals_at_start

  keeps_hand = tx.keeps_rule(
    "errands never change once they're dealt",
    hands.all_changes(before.hands, (key, was, now) => rules.keeps_hand(after, key, was, now)),
  )
  proved require keeps_hand
}

// ## Idle towns and guests

fn keep_rules_on_idle_towns_and_guests(before: State, after: State, edit tx: saved_state.Tx) {
  State { guest_checks, towns, parades, .. } = after

  times_town = tx.keeps_rule(
    "a new town has 14 days, and only play changes its time",
    towns.all_changes(before.towns, (code, was, now) => {
      rules.times_town(tx.now, before, after, code, was, now)
    }),
  )
  proved require times_town

  play_postpones_deletion = tx.keeps_rule(
    "a start or a block gives its town 90 days",
    parades.all_changes(before.parades, (key, was, now) => {
      rules.play_postpones_deletion(tx.now, after, key, was, now)
    }),
  )
  proved require play_postpones_deletion

  times_unseated = tx.keeps_rule(
    "whoever loses a seat has 30 days from then",
    towns.all_changes(before.towns, (_, was, now) => {
      rules.times_unseated(tx.now, guest_checks, was, now)
    }),
  )
  proved require times_unseated

  gives_full_time = tx.keeps_rule(
    "a guest's 30 days are never cut short or called off",
    guest_checks.all_changes(before.guest_checks, (_, was, now) => {
      rules.gives_full_time(tx.now, was, now)
    }),
  )
  proved require gives_full_time
}

// ## Festivals

fn keep_rules_on_festivals(before: State, after: State, edit tx: saved_state.Tx) {
  State { towns, parades, festivals, .. } = after

  opens_fairly = tx.keeps_rule(
    "a festival starts with its first parade, and fits in its town",
    festivals.all_changes(before.festivals, (key, was, now) => {
      rules.opens_fairly(before, after, key, was, now)
    }),
  )
  proved require opens_fairly

  follows_festival = tx.keeps_rule(
    "a festival's parades follow one another, in its order",
    parades.all_changes(before.parades, (key, was, now) => {
      rules.follows_festival(before, after, key, was, now)
    }),
  )
  proved require follows_festival

  counts_its_parades = tx.keeps_rule(
    "a festival keeps its rounds and players, and counts each parade",
    festivals.all_changes(before.festivals, (key, was, now) => {
      rules.counts_its_parades(before, after, key, was, now)
    }),
  )
  proved require counts_its_parades

  keeps_result = tx.keeps_rule(
    "a festival lasts as long as its town, and its result never changes",
    festivals.all_changes(before.festivals, (key, was, now) => {
      rules.keeps_result(after, key, was, now)
    }),
  )
  proved require keeps_result

  withdraws_leavers = tx.keeps_rule(
    "whoever loses a seat withdraws from an open festival",
    towns.all_changes(before.towns, (code, was, now) => {
      rules.withdraws_leavers(before, after, code, was, now)
    }),
  )
  proved require withdraws_leavers

  withdraws_only_leavers = tx.keeps_rule(
    "nobody else withdraws from a festival, and nobody comes back",
    festivals.all_changes(before.festivals, (key, was, now) => {
      rules.withdraws_only_leavers(before, after, key, was, now)
    }),
  )
  proved require withdraws_only_leavers

  host_calls_off = tx.keeps_rule(
    "only the host calls off a festival that has two players, between parades",
    festivals.all_changes(before.festivals, (key, was, now) => {
      rules.host_calls_off(tx.user_id, before, key, was, now)
    }),
  )
  proved require host_calls_off
}

// ## What the rules add up to

pub spec fn State.is_sound(self) -> Bool { @has_sound_parades() and @has_sound_festivals() }

// A town has one parade under way at most, and everyone in it has a seat to play from. Everyone in
// any parade still has their hand.
spec fn State.has_sound_parades(self) -> Bool {
  every code: Text, number: Int {
    if @parades.row((code, number)) is some(parade) {
      number >= 1
        and every earlier in 1..number { @parades.row((code, earlier))?.route.has_ended() == true }
        and every id in parade.players { parade.route.has_ended() or @is_seated(code, id) }
        and every id in parade.players { @hands.row((code, number, id))?.owner == id }
    }
  }
}

// A festival's record is true of its parades. They've had all who remain in it, and nobody who
// wasn't in its first. While it has parades to start, those who remain have seats.
spec fn State.has_sound_festivals(self) -> Bool {
  every code: Text, first: Int {
    if @festivals.row((code, first)) is some(festival) {
      // Its parades so far are among the town's 20.
      first >= 1
        and first + festival.leaders.size - 1 <= 20
        and every number in first..first + festival.leaders.size {
          @parades.row((code, number)) is some(parade)
            and parade.players[0] == festival.leaders[number - first]
            and every id in festival.remaining { parade.players.has(id) }
            and every id in parade.players { festival.players.has(id) }
        }
        and if festival.has_parades_to_start() {
          every id in festival.remaining { @is_seated(code, id) }
        }
    }
  }
}

pub proof fn new_state_is_sound() { claim State {}.is_sound() }

// In a finished festival, everyone who didn't withdraw was in all of its parades, and went first
// in just one per round.
pub proof fn finished_festival_was_fair(db: State, code: Text, first: Int, festival: Festival) {
  require db.is_sound() and db.festivals.row((code, first)) == festival and festival.is_played_out()

  spec orders =
    range_list(0, festival.leaders.size).map(i => db.parades.row((code, first + i))?.players)
  claim every id in festival.remaining {
    every order in orders { order?.has(id) == true }
      and orders.count(order => order is some(players) and players[0] == id) == festival.rounds
  }
}
