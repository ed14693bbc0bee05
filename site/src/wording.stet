// The words that several screens use.
import ../../src/records { School }

pub fn id_and_town(school: School) -> Text {
  if school.town.is_empty() { school.id } else { "{school.id} · {school.town}" }
}
