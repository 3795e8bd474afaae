import test_tabs { css }
import server/saved_state
import server/scenarios { anonymous }
import ./friends { open_village }
import ./main { play }
import ./users { joined }

test "a friend finds a town by typing its code, in any case" with scenarios, test_tabs {
  play(() => {
    code = open_village(joined("Ann"))
    tab = joined("Bo").open_tab("/")
    tab.type("Town code", "nonsense")
    tab.click("Find the town")
    expect tab.is_visible("No town has that code. It may have been closed.")
    tab.type("Town code", "{code[..4]} {code[4..]} ".lower_ascii())
    tab.click("Find the town")
    expect tab.address() == "/towns/{code}" and tab.is_visible("Take a seat")
  })
}

test "a town needs a name" with scenarios, test_tabs {
  play(() => {
    tab = joined("ann").open_tab("/")
    tab.type("Town name", "  ")
    tab.click("Open the town")
    expect tab.is_visible("Name your town, in up to 40 characters.")
  })
}

test "closing a town deletes its parades and hands, and no other town's" {
  var db = state.marching("ne")
  db.parades.put(("AB", 1), db.parades.get(("A", 1)) else never)
  var tx = saved_state.fake_tx("ann", Moment.epoch())
  close(backend.fake_user("ann"), edit db, edit tx, "A")
  expect db.parades.all().keys() == [("AB", 1)] and db.hands.size() == 0
}
