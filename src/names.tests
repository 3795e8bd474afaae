// Players have to be told apart by their names.
import calls { Edit }
import json
import tasks
import test_tabs { open_tab }
import server/scenarios { TestClient, anonymous, wait }
import ./account
import ./friends { Friends, gather, gather_guests, open_village, refusal, seen_by }
import ./main { play }
import ./screens { seated }
import ./seats
import ./users { guest, is_signed_in }

with scenarios, test_tabs

const taken = "Someone in Ambridge already has this name."

// Returns what the person is told, or "" if they now have that name.
fn renaming(client: TestClient, name: Str) -> Text {
  was = client.send(Server.account.my_name())
  saved = client.send(Server.account.rename(Edit.of(was, name))) catch error {
    return error.message
  }

  expect saved == name and client.send(Server.account.my_name()) == name
  ""
}

test "someone with a player's name is refused a seat, and changes it on the invitation" {
  play(() => {
    friends = gather()
    tab = guest("bo ").open_tab(friends.address())
    tab.click("Take a seat")
    expect tab.screen().split_text(taken).list().size == 2 and tab.value("Your name") == "bo "
    tab.type("Your name", "CY")
    tab.click("Take a seat")
    expect tab.is_visible(taken) and friends.shown().players.size == 3
    wait(1s)
    tab.type("Your name", "Bo B")
    tab.click("Take a seat")
    expect friends.shown().players.map(it => it.name) == ["Ann", "Bo", "Cy", "Bo B"]
  })
}

test "nobody takes the name of a player in any of their towns" {
  play(() => {
    (bo, _) = (gather().person("Bo"), guest("Ed"))
    bo.send(Server.seats.join(open_village(guest("Di"), "Darrington")))
    expect renaming(bo, "ANN") == taken
    expect renaming(bo, " di") == "Someone in Darrington already has this name."
    expect renaming(bo, "BO") == "" and renaming(bo, "Ed") == ""
  })
}

test "a refused name is said to be taken in the town where it is, whichever is on the screen" {
  play(() => {
    (bo, xi) = (gather().person("Bo"), guest("Xi"))
    borchester = open_village(xi, "Borchester")
    guest("Bo").send(Server.seats.join(borchester))
    tab = bo.open_tab("/towns/{borchester}")
    tab.click("Take a seat")
    wait(1s)
    tab.type("Your name", "Cy")
    tab.click("Take a seat")
    expect tab.is_visible("Someone in Ambridge already has this name.")
    expect bo.send(Server.account.my_name()) == "Bo" and seen_by(bo, borchester).role is :outsider
    wait(1s)
    tab.type("Your name", "Bob")
    tab.click("Take a seat")
    expect seen_by(xi, borchester).players.map(it => it.name) == ["Xi", "Bo", "Bob"]

    tab.click("Your account")
    tab.type("Your name", "xi")
    tab.click("Save name")
    expect tab.is_visible("Someone in Borchester already has this name.")
    expect bo.send(Server.account.my_name()) == "Bob"
  })
}

test "a name that's entered on an invitation is saved, even if the seat is refused" {
  play(() => {
    (ambridge, borchester) = (gather("Ann Bo"), Friends([guest("Xi"), guest("Bo")], "Borchester"))
    tab = ambridge.person("Bo").open_tab(borchester.address())
    tab.click("Take a seat")
    wait(1s)
    tab.type("Your name", "xi")
    tab.click("Take a seat")
    expect tab.is_visible("Someone in Borchester already has this name.")
    expect borchester.seated() == "Xi Bo" and ambridge.seated() == "Ann xi"
  })
}

test "a guest who signs out keeps their seat and their name" {
  play(() => {
    friends = gather_guests()
    bo = friends.person("Bo").open_tab("/account")
    bo.click("Sign out")
    bo.click("Leave for good")
    expect not is_signed_in(friends.person("Bo"))
    ann = friends.tab_of("Ann")
    expect seated(ann) == "Ann (you), Bo, Cy" and ann.is_visible("Remove Bo")

    newcomer = guest("bo").open_tab(friends.address())
    newcomer.click("Take a seat")
    expect newcomer.is_visible(taken) and friends.seated() == "Ann Bo Cy"
  })
}

type Rival = cy | di | xi

// Bo sits in the first three of these, and then takes a seat in the last.
const town_names: List<Text> = ["Ambridge", "Borchester", "Darrington", "Edgeley"]

test "whoever sits where, a refusal names a town that has the name" (
  rivals: [Rival; 4],
  wanted: Rival,
) {
  play(() => {
    bo = guest("Bo")
    codes = List.filled_by(4, i => open_village(guest(rivals[i].name), town_names[i]))
    for code in codes[..3] { bo.send(Server.seats.join(code)) }
    said = List.filled_by(4, i => "Someone in {town_names[i]} already has this name.")
    answer = renaming(bo, wanted.name.upper_ascii())
    if rivals[..3].has(wanted) {
      expect said[..3].find(answer) is some(i) and rivals[i] == wanted
    } else {
      expect answer == ""
      expect refusal(bo, Server.seats.join(codes[3]))
        == if rivals[3] == wanted { said[3] } else { "" }
    }
  })
}

test "when two seats and a rename race for one name, just one gets it" {
  play(() => {
    friends = gather()
    late = ["Di", "DI"].map(name => guest(name))
    answers = simulate(only: [], () => {
      tasks.map_index(3, i => {
        if i < 2 {
          refusal(late[i], Server.seats.join(friends.code))
        } else {
          renaming(friends.person("Bo"), "di ")
        }
      })
    })

    expect answers.sorted() == ["", taken, taken]
  })
}

fn is_let_in_as_guest(name: Str) -> Bool {
  reply = anonymous().post("/_calls/account/become_guest", json.fill(`{"name": ?}`, name))
  expect reply.status() < 500
  reply.status() == 200
}

test "a guest's name has to be one line that can be seen" {
  play(() => {
    for name in ["李雷", "🎺"] { expect is_let_in_as_guest(name) }
    for name in ["a\nb", "\u{3164}", "\u{202e}oB"] { expect not is_let_in_as_guest(name) }
  })
}

test "each form says why it refuses a name" {
  play(() => {
    (unseen, why) = ("\u{3164}", "Enter a name that can be seen, with no control characters.")
    var tab = open_tab("/")
    tab.type("Your name", "x".repeat(31))
    tab.click("Play as a guest")
    expect tab.is_visible("Enter a name of up to 30 characters.")
    tab.type("Your name", unseen)
    tab.click("Play as a guest")
    expect tab.is_visible(why)

    tab = open_tab("/", browser: "phone")
    tab.click("Create an account")
    tab.type("Email", "di@example.com")
    tab.type("Name", unseen)
    tab.type("Password", "a-password")
    tab.click("Join")
    expect tab.is_visible(why)

    tab = guest("Ed").open_tab("/account")
    tab.type("Your name", unseen)
    tab.click("Save name")
    expect tab.is_visible(why)
  })
}
