import test_tabs { css }
import server/scenarios { anonymous }
import ./account { joined }
import ./main { play }

test "a town is listed for its host, and for nobody else" with scenarios, test_tabs {
  play(() => {
    tab = joined("ann").open_tab("/")
    tab.type("Town name", "Ambridge")
    tab.click("Open the town")
    tab.visit("/")
    expect tab.texts(css(".town-card h3")) == ["Ambridge"]
    expect joined("bo").send(Server.towns.mine()).is_empty()
    expect anonymous().send(Server.towns.mine()) fails e and e.kind is :signed_out
  })
}

test "a town needs a name" with scenarios, test_tabs {
  play(() => {
    tab = joined("ann").open_tab("/")
    tab.type("Town name", "  ")
    tab.click("Open the town")
    expect tab.is_visible("Name your town, in up to 40 characters.")
  })
}
