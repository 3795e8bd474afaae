import test_tabs { css }
import server/scenarios { TestClient, day, wait }
import ./friends { Friends, gather_guests }
import ./main { play }
import ./seats
import ./account

with scenarios, test_tabs

fn is_signed_in(client: TestClient) -> Bool {
  _ = client.send(Server.account.my_name()) catch error {
    expect error.kind is :signed_out
    return false
  }

  true
}

test "a guest goes 30 days after leaving their last seat, but their name stays in its scores" {
  play(() => {
    friends = gather_guests()
    Friends { ann, bo, cy, code } = friends
    friends.play_until(1)
    friends.steer("eeee")
    cy.send(Server.seats.leave(code))
    wait(day * 29)
    expect is_signed_in(cy)
    wait(day * 2)
    expect cy.open_tab("/").is_visible("Play as a guest") and is_signed_in(bo)

    tab = ann.open_tab("/towns/{code}?section=scores")
    expect tab.texts(css(".standings tbody tr > :first-child")).sorted() == ["Ann", "Bo", "Cy"]
    tab.click(css(".tile"))
    expect tab.texts(css(".result .player-name")).sorted() == ["Ann (you)", "Bo", "Cy"]
  })
}
