// What the server tells someone, of Norway unless they ask about another country.
import csv
import server/scenarios { TestClient }
import ../../share/progress { Turn }
import ../../share/school_details { School }
import ../../share/stages { Stage }
import ../../share/tally { Basis }
import ../book
import ../participation
import ../places { PlacePage }
import ../report
import ../sheets

pub fn place_of(client: TestClient, number: Int, code: Str = "NOR") -> PlacePage {
  client.send(Server.places.one(code, number))
}

pub fn school_at(client: TestClient, number: Int, turn: Turn, code: Str = "NOR") -> School {
  place_of(client, number, code).slots[Int(turn)].school else panic("they can see it")
}

pub fn stages(client: TestClient) -> List<Stage> {
  client.send(Server.book.rows("NOR")).map(row => row.stage)
}

pub fn reasons_counted(client: TestClient) -> List<Text> {
  client.send(Server.report.of_country("NOR", :unweighted)).reasons
    .map(it => "{it.reason.title} {it.count}")
}

// For original schools and with substitutes, unweighted and then weighted.
pub fn rates(client: TestClient) -> Text {
  Basis.all
    .map(basis => client.send(Server.participation.overview(basis))[0].tally)
    .map(tally => "{tally.original_rate().text()} {tally.rate_with_substitutes().text()}")
    .join(", ")
}

// The place's rows in the spreadsheet of schools, each as "id|name|town|contact|status".
pub fn in_sheet(client: TestClient, number: Int) -> List<Text> {
  csv.rows(client.send(Server.sheets.schools("NOR")), ',')
    .filter(row => row[0] == "{number}")
    .map(row => "{row[2..6].join("|")}|{row[7]}")
}
