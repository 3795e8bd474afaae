// Gathering players: inviting them, seating them and setting off.
import avatar { Avatar }
import browser { window }
import editing { Draft }
import icons { Icon }
import router
import widgets/dialog
import widgets/toasts
import ../../share/limits { max_parades, max_players, min_players }
import ../../share/player_name { name_taken }
import ../../src/account { UserName }
import ../../src/parades
import ../../src/seats
import ../../src/town_view { Player, TownView }
import ../../src/towns
import ./festival_controls {
  afterwards, agrees_to_withdraw, FestivalForm, NextInFestival, withdrawal_of,
}
import ./layout { Field }
import ./sitting_out { are_you_sitting_out, playing_count }

pub view JoinCard(town: TownView, my_name: UserName) {
  <section class="card stack">
    <h2>"You're invited"</h2>
    if town.festival_notice is not none {
      <p>"A festival is under way, and anyone who sits down now watches until it's over."</p>
    }
    if not town.has_parades_left { <p>"Parade {max_parades} is this town's last."</p> }
    if town.is_locked {
      <p>"The host has locked the seats."</p>
    } else if town.players.size < max_players {
      if town.festival_notice is some(notice) {
        <p>"You can take a seat to watch it. {afterwards(notice)}"</p>
      } else if town.has_parades_left {
        <p>"Take a seat, and you'll be dealt into {town.host.name}'s next parade."</p>
      } else {
        <p>"You can still take a seat, to watch it and read the scores."</p>
      }
      <SeatForm code={town.code} name={my_name}/>
    } else {
      <p>"All {max_players} seats are taken. You can join here if one comes free."</p>
    }
  </section>
}

// Someone who is refused because of their name can change it here.
view SeatForm(code: Text, name: UserName) {
  var draft = Draft.of(name)
  var needs_new_name = false

  <form
    class="seat-form"
    edits={edit @draft}
    key={1}
    on.submit={
      if @needs_new_name { await Server.account.rename(form) }
      await Server.seats.join(code) catch error {
        if error.code == name_taken { @needs_new_name = true }
        fail error
      }
    }
  >
    if @needs_new_name {
      <p>"Choose another name. It will be yours in all your towns."</p>
      <Field label="Your name" value={edit @draft} required autocomplete="nickname" autofocus/>
    }
    <button class="primary">"Take a seat"</button>
  </form>
}

pub view Invitation(code: Text, is_locked: Bool) {
  action copy_link() {
    skip if running

    if await Clipboard.write("{window.location.origin}/towns/{code}") {
      toasts.show("The link is copied. Send it to your friends.", kind: :success)
    } else {
      toasts.show("The link couldn't be copied. Send this page's address instead.", kind: :warning)
    }
  }

  <section class="card stack">
    <h2>"Invite your friends"</h2>
    <div class="row">
      <span class="town-code">"{code[..4]} {code[4..]}"</span>
      <button class="end" on.click={copy_link()}><Icon name={icons.link}/>"Copy link"</button>
    </div>
    if is_locked {
      <p class="muted">"The seats are locked, so nobody new can sit down."</p>
    }
  </section>
}

pub view StartButton(town: TownView) {
  number = town.parades.size + 1
  what = if number == 1 { "the parade" } else { "the next parade" }

  if town.festivals.last() is some(festival) and festival.stage is :resting(_) {
    <NextInFestival town={town} festival={festival}/>
  } else if not town.has_parades_left {
    <p class="waiting">"That was this town's last parade. Open a new town to play on."</p>
  } else if town.role is not :host {
    if not are_you_sitting_out(town) {
      <p class="waiting">"Waiting for {town.host.name} to start {what}."</p>
    }
  } else if town.players.size < min_players and not are_you_sitting_out(town) {
    <p class="waiting">"You can start once a friend has taken a seat."</p>
  } else if playing_count(town) < min_players {
    <p class="waiting">"Two players who aren't sitting out are needed."</p>
  } else {
    <button class="primary" on.click={await Server.parades.start(town.code, number)}>
      <Icon name={icons.drum}/>"Start {what}"
    </button>
    <FestivalForm town={town}/>
  }
}

pub view SeatList(town: TownView) {
  <section class="card stack">
    <h2>"Players " <small class="muted">"{town.players.size} of {max_players}"</small></h2>
    <ul class="people seats" tabindex="-1">
      for player in town.players { <Seat town={town} player={player}/> }
    </ul>
    if town.role is :host {
      <div class="row"><LockButton town={town}/><CloseButton town={town}/></div>
    }
  </section>
}

view Seat(town: TownView, player: Player) {
  <li>
    <PlayerName player={player}/>
    if town.sitting_out.has(player.id) { <span class="badge warning">"Sitting out"</span> }
    if player.id == town.host.id {
      <span class="badge">"Host"</span>
    } else if is_marching(town, player) {
      <span class="badge">"Marching"</span>
    } else if player.is_you {
      <button class="ghost small" on.click={await give_up_seat(town, player)}>"Leave"</button>
    } else if town.role is :host {
      <button
        class="ghost small"
        aria-label="Remove {player.name}"
        on.click={await give_up_seat(town, player)}
      >
        "Remove"
      </button>
    }
  </li>
}

// The server is sent just what the question said, and refuses if the cost has since grown.
fn give_up_seat(town: TownView, player: Player) {
  cost = withdrawal_of(town, player)
  if cost is some(withdrawal) {
    if not await agrees_to_withdraw(withdrawal, player) { return }
  }

  if player.is_you {
    await Server.seats.leave(town.code, agreed: cost)
  } else {
    await Server.seats.remove(town.code, player.id, agreed: cost)
  }
}

pub fn is_marching(town: TownView, player: Player) -> Bool {
  parade = town.parades.last() else return false
  not parade.route.has_ended() and parade.marchers.any(marcher => marcher.player.id == player.id)
}

pub view PlayerName(player: Player) {
  <Avatar name={player.name}/>
  <span class="player-name">
    {player.name} if player.is_you { <span class="muted">" (you)"</span> }
  </span>
}

view LockButton(town: TownView) {
  <button class="small" on.click={await Server.seats.set_locked(town.code, not town.is_locked)}>
    if town.is_locked { "Unlock the seats" } else { "Lock the seats" }
  </button>
}

view CloseButton(town: TownView) {
  <button class="small" on.click={close_town(town.code, town.name)}>"Close this town"</button>
}

// This is outside the view, which goes as soon as the town does.
action close_town(code: Text, name: Text) {
  skip if running

  detail = "Its parades and scores will be deleted for everyone."
  if await dialog.confirm("Close {name}?", detail, accept: "Close it", is_destructive: true) {
    await Server.towns.close(code)
    router.replace("/")
  }
}
