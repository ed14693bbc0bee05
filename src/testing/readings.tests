// What the server tells someone, of Norway unless they ask about another country.
import server/scenarios { TestClient }
import ../../share/progress { Turn }
import ../../share/school_details { School }
import ../../share/stages { Stage }
import ../book
import ../places { PlacePage }
import ../report

pub fn place_of(client: TestClient, number: Int, code: Str = "NOR") -> PlacePage {
  client.send(Server.places.one(code, number))
}

pub fn school_at(client: TestClient, number: Int, turn: Turn, code: Str = "NOR") -> School {
  place_of(client, number, code).slots[Int(turn)].school else panic("they can see it")
}

pub fn stages(client: TestClient) -> List<Stage> {
  client.send(Server.book.rows("NOR")).map(row => row.stage)
}

pub fn reasons_counted(client: TestClient) -> List<Text> {
  client.send(Server.report.of_country("NOR", :unweighted)).reasons
    .map(it => "{it.reason.title} {it.count}")
}
