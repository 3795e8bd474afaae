// Leaving a town or removing a player, after asking if that would withdraw them from a festival.
import widgets/dialog
import ../../share/limits { min_players }
import ../../src/festivals { Withdrawal }
import ../../src/seats
import ../../src/town_view { Player, TownView }
import ./town_facts { festival_still_to_play, remaining_in }

// The server is sent just what the question said, and refuses if the cost has since grown.
pub fn give_up_seat(town: TownView, player: Player) {
  cost = withdrawal_of(town, player)
  if cost is some(withdrawal) {
    if not await agrees_to_withdraw(withdrawal, player) { return }
  }

  if player.is_you {
    await Server.seats.leave(town.code, agreed: cost)
  } else {
    await Server.seats.remove(town.code, player.id, agreed: cost)
  }
}

// What giving up this player's seat would cost, as far as the page knows.
fn withdrawal_of(town: TownView, player: Player) -> Withdrawal? {
  festival = try festival_still_to_play(town, player)
  calls_it_off = remaining_in(festival).size <= min_players
  Withdrawal { first_parade: festival.first_parade, calls_it_off }
}

// Asks the player who is leaving, or the host who is removing them.
fn agrees_to_withdraw(withdrawal: Withdrawal, player: Player) -> Bool {
  (question, who, accept, decline) = if player.is_you {
    ("Leave this town?", "You", "Leave and withdraw", "Stay")
  } else {
    ("Remove {player.name}?", "They", "Remove them", "Keep them")
  }

  var detail = "{who}'d withdraw from the festival for good, and couldn't be champion."
  if withdrawal.calls_it_off {
    detail += " With only one player left, it would be called off."
  }

  await dialog.confirm(question, detail, accept: accept, decline: decline, is_destructive: true)
}
