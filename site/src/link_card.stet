// The card from which a town's players copy its link or read out its code.
import browser { window }
import icons { Icon }
import widgets/toasts

pub view LinkCard(code: Text, is_locked: Bool) {
  action copy_link() {
    skip if running

    if await Clipboard.write("{window.location.origin}/towns/{code}") {
      toasts.show("The link is copied. Send it to your friends.", kind: :success)
    } else {
      toasts.show("The link couldn't be copied. Send this page's address instead.", kind: :warning)
    }
  }

  <section class="card stack">
    <h2>"Invite your friends"</h2>
    <div class="row">
      <span class="town-code">"{code[..4]} {code[4..]}"</span>
      <button class="end" on.click={copy_link()}><Icon name={icons.link}/>"Copy link"</button>
    </div>
    if is_locked {
      <p class="muted">"The seats are locked, so nobody new can sit down."</p>
    }
  </section>
}
