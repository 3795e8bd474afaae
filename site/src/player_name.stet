// A player's avatar and name, as every list of them shows it.
import avatar { Avatar }
import ../../src/town_view { Player }

pub view PlayerName(player: Player) {
  <Avatar name={player.name}/>
  <span class="player-name">
    {player.name} if player.is_you { <span class="muted">" (you)"</span> }
  </span>
}
