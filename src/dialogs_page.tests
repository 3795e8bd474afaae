// A dialog that's too tall for the screen still opens at its beginning.
import test_tabs { BrowserTab, css }
import server/scenarios
import ../share/route { route_of }
import ./friends { gather_guests, set_off }
import ./main { play }

with scenarios, test_tabs

// Whether the open dialog shows the first line of this part of it.
fn begins_in_sight(tab: BrowserTab, part: Str) -> Bool {
  (frame, box) = (tab.bounding_box(css("dialog")), tab.bounding_box(css("dialog {part}")))
  0.0 <= frame.y <= box.y and box.y + min(box.height, 20.0) <= frame.y + frame.height
}

test "How to play opens at its heading and first rule each time, and closes by a key or a click" {
  set_time_limit(120s)
  play(() => {
    (width, height) = each((375, 553), (844, 390), (1366, 650))
    friends = set_off()
    ann = friends.tab_of("Ann")
    ann.resize(width, height)
    for way_out in ["escape", "Got it", "enter"] {
      ann.click("How to play")
      expect begins_in_sight(ann, "h2") and begins_in_sight(ann, "ol > :first-child")
      ann.scroll_by(css("dialog"), 0.0, 2000.0)
      if way_out == "Got it" { ann.click(way_out) } else { ann.press(way_out) }
      expect not ann.is_visible(css("dialog"))
    }

    ann.press("e")
    expect friends.latest().route == route_of(:village, "e")
  })
}

test "every dialog opens at its heading, with the focus in sight, whatever the screen's size" {
  set_time_limit(180s)
  play(() => {
    friends = gather_guests()
    friends.start_festival(1)
    friends.steer("eeee")
    (address, opener) = each(
      (friends.address(), "How to play"),
      (friends.address(), "Call off the festival"),
      ("{friends.address()}?section=players", "Remove Bo"),
      ("{friends.address()}?section=players", "Close this town"),
      ("/account", "Sign out"),
    )

    ann = friends.person("Ann").open_tab(address)
    for (width, height) in [(320, 480), (360, 640), (568, 260), (768, 1024), (1920, 1080)] {
      ann.resize(width, height)
      ann.click(opener)
      expect begins_in_sight(ann, "h2") and begins_in_sight(ann, ":focus")
      ann.press("escape")
    }
  })
}
