// These tests break each rule in `State.rules` on purpose. The mutations never do, so nothing else
// would notice if a rule were weakened or removed.

// Mia is a methodologist, and everyone else is a recruiter.
fn broken_rule(user_id: Str, make_edit: fn(edit State)) -> Text? {
  role = if user_id == "mia" { Role.methodologist } else { Role.recruiter }
  before = State {}
  var after = copy before, tx = saved_state.fake_tx(user_id, Moment.epoch(), role.rank())
  make_edit(edit after)
  saved_state.run_rules(before, after, edit tx)
  tx.broken_rule.map(error => "{error.text()}")
}

test "only the agency can set someone else's name" {
  expect broken_rule(each("ann", "mia"), db => db.names.put("ann", "Ann")) is none
  expect broken_rule("bo", db => db.names.put("ann", "Ann"))
    == "only the agency can set someone else's name"
}

test "only the agency sets up the survey" {
  peru = Country { name: "Peru" }
  expect broken_rule("mia", db => db.countries.put("PER", peru)) is none
  expect broken_rule("ann", db => db.countries.put("PER", peru))
    == "only the agency sets up the survey"
  expect broken_rule("ann", db => db.postings.put("ann", "PER"))
    == "only the agency sets up the survey"
}
