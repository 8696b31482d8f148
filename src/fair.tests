// The cookoff that the scenes are played in. Hal hosts it.
import calls { Seen }
import test_tabs { BrowserTab }
import server/scenarios { TestClient }
import ../share/details { Details }
import ../share/dish { Dish }
import ./account { joined }
import ./cookoffs
import ./entries
import ./lineup

pub const names: List<Text> = ["Ann", "Bo", "Cy", "Di", "Ed", "Flo", "Gus", "Ida"]

pub data Fair { id: Text, code: Text, host: TestClient, cooks: List<TestClient> = [] }

// The cooks enter in the order of `names`, so Ann, Cy and Ed are at Table A.
pub fn with_cooks(count: Int) -> Fair {
  host = joined("Hal")
  id = host.send(Server.cookoffs.create(Details { title: "County Fair" }))
  var made = Fair { id, code: host.send(Server.lineup.get(id)).code, host }
  for name in names[..count] { made.cooks.push(made.entered(name)) }
  made
}

pub fn Fair.entered(self, name: Str) -> TestClient {
  cook = joined(name)
  _ = cook.send(Server.entries.enter(@code, Dish { name: "{name}'s Red" }))
  cook
}

pub fn Fair.open_as(self, person: TestClient) -> BrowserTab { person.open_tab("/cookoffs/{@id}") }

pub fn Fair.seats(self) -> List<lineup.Seat> { @host.send(Server.lineup.get(@id)).seats }

pub fn Fair.start(self) { @host.send(Server.lineup.start(@id, Seen.of(@seats()))) }
