// What someone who has followed a town's link is shown, until they take a seat.
import editing { Draft }
import ../../share/limits { max_parades, max_players }
import ../../share/player_name { name_taken }
import ../../src/account { UserName }
import ../../src/seats
import ../../src/town_view { TownView }
import ./layout { Field }
import ./promises { afterwards }

pub view Invitation(town: TownView, my_name: UserName) {
  <section class="card stack">
    <h2>"You're invited"</h2>
    if town.festival_notice is not none {
      <p>"A festival is under way, and anyone who sits down now watches until it's over."</p>
    }
    if not town.has_parades_left { <p>"Parade {max_parades} is this town's last."</p> }
    if town.is_locked {
      <p>"The host has locked the seats."</p>
    } else if town.players.size < max_players {
      if town.festival_notice is some(notice) {
        <p>"You can take a seat to watch it. {afterwards(notice)}"</p>
      } else if town.has_parades_left {
        <p>"Take a seat, and you'll be dealt into {town.host.name}'s next parade."</p>
      } else {
        <p>"You can still take a seat, to watch it and read the scores."</p>
      }
      <SeatForm code={town.code} name={my_name}/>
    } else {
      <p>"All {max_players} seats are taken. You can join here if one comes free."</p>
    }
  </section>
}

// Someone who is refused because of their name can change it here.
view SeatForm(code: Text, name: UserName) {
  var draft = Draft.of(name)
  var needs_new_name = false

  <form
    class="seat-form"
    edits={edit @draft}
    key={1}
    on.submit={
      if @needs_new_name { await Server.account.rename(form) }
      await Server.seats.join(code) catch error {
        if error.code == name_taken { @needs_new_name = true }
        fail error
      }
    }
  >
    if @needs_new_name {
      <p>"Choose another name. It will be yours in all your towns."</p>
      <Field label="Your name" value={edit @draft} required autocomplete="nickname" autofocus/>
    }
    <button class="primary">"Take a seat"</button>
  </form>
}
