const usual = Standard {}

fn verdict_on(tally: Tally) -> Verdict { usual.verdict(tally, is_closed: false) }

test "the target is met exactly, and not by rounding" {
  expect verdict_on(Tally { originals: 17, unfilled: 3 }) is :met_by_originals
  expect verdict_on(Tally { originals: 8_499, unfilled: 1_501 }) is :not_met
}

test "substitutes count toward the target only above the floor" {
  expect verdict_on(Tally { originals: 50, first: 30, second: 5, unfilled: 15 })
    is :met_with_substitutes
  expect verdict_on(Tally { originals: 49, first: 51 }) is :not_met
}

test "the target is still possible while enough of the right schools could agree" {
  hopeful = Tally { originals: 49, first: 30, open_originals: 1, open_substitutes: 5, unfilled: 15 }
  expect verdict_on(hopeful) is :within_reach
  expect usual.verdict(hopeful, is_closed: true) is :not_met
  expect verdict_on(Tally { ..hopeful, open_originals: 0, open_substitutes: 6 }) is :not_met
  expect verdict_on(Tally { ..hopeful, open_substitutes: 4, unfilled: 16 }) is :not_met
}

test "a country with no eligible place meets nothing" {
  expect Standard { target: 0, floor: 0 }.verdict(Tally {}, is_closed: false) is :not_met
}

test "a country falls short of the floor, the target or both, even if every open place agrees" {
  expect usual.shortfall(Tally { originals: 4, first: 6 }, is_closed: false) == some(:floor)
  expect usual.shortfall(Tally { originals: 8, unfilled: 2 }, is_closed: false) == some(:target)
  expect usual.shortfall(Tally { originals: 4, unfilled: 6 }, is_closed: false) == some(:both)
  expect usual.shortfall(Tally { originals: 5, first: 5 }, is_closed: false) is none
  expect usual.shortfall(Tally {}, is_closed: false) == some(:both)
}

test "an open place can still help, until the last day has ended" {
  hopeful = Tally { originals: 4, open_originals: 1, open_substitutes: 3, unfilled: 2 }
  expect usual.shortfall(hopeful, is_closed: false) == some(:target)
  expect usual.shortfall(hopeful, is_closed: true) == some(:both)
}
