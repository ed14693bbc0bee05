// Why a school refused or withdrew.
pub table Reason | title: Str {
  overloaded     | "Too many other surveys"
  timing         | "The dates don't suit"
  staff          | "Not enough staff"
  objection      | "Parents or teachers objected"
  no_answer      | "Never answered"
  other          | "Another reason"
}
