import test_tabs { css }
import server/scenarios { anonymous }
import ./friends { open_village, set_off }
import ./main { play }
import ./users { joined }

test "a player's towns say what's going on, with their turn first" with scenarios, test_tabs {
  play(() => {
    friends = set_off()
    _ = open_village(friends.person("Ann"), "Abbey End")
    tab = friends.person("Ann").open_tab("/")
    expect tab.texts(css(".tile h3")) == ["Ambridge", "Abbey End"]
    expect tab.texts(css(".tile p")) == ["Ann, Bo, Cy", "Ann"]
    expect tab.texts(css(".tile .badge")) == ["Your turn", "Gathering"]
    friends.steer("e")
    scenarios.wait(1s)
    expect tab.texts(css(".tile .badge")) == ["Marching", "Gathering"]
    friends.steer("eee")
    scenarios.wait(1s)
    expect tab.texts(css(".tile .badge")) == ["Gathering", "Parade over"]

    expect joined("Mal").send(Server.town_list.mine()).is_empty()
    expect anonymous().send(Server.town_list.mine()) fails e and e.kind is :signed_out
  })
}
