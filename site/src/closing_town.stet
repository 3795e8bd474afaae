// The host's button for closing a town.
import router
import widgets/dialog
import ../../src/town_view { TownView }
import ../../src/towns

pub view CloseButton(town: TownView) {
  <button class="small" on.click={close_town(town.code, town.name)}>"Close this town"</button>
}

// This is outside the view, which goes as soon as the town does.
action close_town(code: Text, name: Text) {
  skip if running

  detail = "Its parades and scores will be deleted for everyone."
  if await dialog.confirm("Close {name}?", detail, accept: "Close it", is_destructive: true) {
    await Server.towns.close(code)
    router.replace("/")
  }
}
