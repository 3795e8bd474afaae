// What someone who has followed a town's link is shown, until they take a seat.
import editing { Draft }
import ../../share/player_name { name_taken }
import ../../src/account
import ../../src/seats
import ../../src/state { UserName }
import ../../src/town_view { TownView }
import ./layout { Field }
import ./promises
import ./town_facts { has_free_seat }

pub view Invitation(town: TownView, my_name: UserName) {
  <section class="card stack">
    <h2>"You're invited"</h2>
    for sentence in promises.to_newcomer(town) { <p>{sentence}</p> }
    if has_free_seat(town) { <SeatForm code={town.code} name={my_name}/> }
  </section>
}

// Someone who is refused because of their name can change it here.
view SeatForm(code: Text, name: UserName) {
  var draft = Draft.of(name)
  var needs_new_name = false

  <form
    class="seat-form"
    edits={edit @draft}
    key={1}
    on.submit={
      if @needs_new_name { await Server.account.rename(form) }
      await Server.seats.join(code) catch error {
        if error.code == name_taken { @needs_new_name = true }
        fail error
      }
    }
  >
    if @needs_new_name {
      <p>"Choose another name. It will be yours in all your towns."</p>
      <Field label="Your name" value={edit @draft} required autocomplete="nickname" autofocus/>
    }
    <button class="primary">"Take a seat"</button>
  </form>
}
