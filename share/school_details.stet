// A school, and the corrections to its details.
import ./progress { Turn }

// `id` is the school's own, from the sampling frame.
pub data School { id: Text, name: Text, town: Text, contact: Text }

// All of a school that can be corrected, which leaves out its id.
pub data SchoolDetails { name: Text, town: Text, contact: Text }

pub fn School.details(self) -> SchoolDetails {
  SchoolDetails { name: @name, town: @town, contact: @contact }
}

pub data Correction { turn: Turn, from: SchoolDetails, to: SchoolDetails }

pub data Change { key label: Text, from: Text, to: Text }

// Just the details that it changed.
pub fn Correction.changes(self) -> List<Change> {
  [
    Change { label: "Name", from: @from.name, to: @to.name },
    Change { label: "Town", from: @from.town, to: @to.town },
    Change { label: "Contact", from: @from.contact, to: @to.contact },
  ].filter(change => change.from != change.to)
}
