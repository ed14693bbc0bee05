// All of a school that can be corrected, which leaves out its id.
import ./progress { Turn }

pub data SchoolDetails { name: Text, town: Text, contact: Text }

pub data Correction { turn: Turn, from: SchoolDetails, to: SchoolDetails }

pub data Change { key label: Text, from: Text, to: Text }

// Just the details that it changed.
pub fn Correction.changes(self) -> List<Change> {
  [
    Change { label: "Name", from: @from.name, to: @to.name },
    Change { label: "Town", from: @from.town, to: @to.town },
    Change { label: "Contact", from: @from.contact, to: @to.contact },
  ].filter(change => change.from != change.to)
}
