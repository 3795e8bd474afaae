// Sets up the scenes in which several people play.
import calls { ExportCall }
import server/scenarios { TestClient }
import ./account { joined }
import ./seats
import ./town_view { TownView }
import ./towns

pub data Friends { ann: TestClient, bo: TestClient, cy: TestClient, code: Text }

// Ann opens a village, and then Bo and Cy take seats in it.
pub fn gather() -> Friends {
  (ann, bo, cy) = (joined("Ann"), joined("Bo"), joined("Cy"))
  code = open_village(ann)
  bo.send(Server.seats.join(code))
  cy.send(Server.seats.join(code))
  Friends { ann, bo, cy, code }
}

pub fn open_village(host: TestClient, name: Str = "Ambridge") -> Text {
  host.send(Server.towns.open(name, :village))
}

pub fn seen_by(client: TestClient, code: Str) -> TownView { client.send(Server.towns.show(code)) }

// Returns what the person is told, or "" if the call succeeds.
pub fn refusal(client: TestClient, call: ExportCall<()>) -> Text {
  client.send(call) catch error { return error.message }
  ""
}
