// What a visitor sees at any address, until they've signed in or become a guest.
import router
import ../../share/route { Direction, Route }
import ../../src/account
import ./how_to_play { Rules }
import ./layout { Field }
import ./sign_in { SignInForm, announce_guest }
import ./town_map { TownMap }

pub view Welcome() {
  <main class="flow welcome">
    <hgroup>
      <h1>"Where the Parade Goes"</h1>
      <p>"Everyone steers the same parade, and everyone has secret plans for it."</p>
    </hgroup>
    <div class="with-sidebar">
      <div class="stack">
        <TownMap route={sample_route()}/>
        <Rules/>
      </div>
      <aside class="stack first-on-phone">
        <GuestForm/>
        <SignInForm/>
      </aside>
    </div>
  </main>
}

fn sample_route() -> Route {
  steps: [Direction] = [:north, :east, :south, :south, :east, :east, :north, :east]
  var route = Route(:village)
  for direction in steps { route = route.extended(direction) }
  route
}

view GuestForm() {
  <form
    class="card"
    on.submit={
      await Server.account.become_guest(form)
      announce_guest()
    }
  >
    <h2>
      if router.segments().first() == "towns" {
        "You're invited to a parade"
      } else {
        "Jump right in"
      }
    </h2>
    <Field label="Your name" name="name" required autocomplete="nickname"/>
    <button class="primary">"Play as a guest"</button>
  </form>
}
