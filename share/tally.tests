import ./progress { Step, progress_after }

fn place(amount: Size, steps: [Step]) -> Counted {
  Counted { progress: progress_after(steps) else panic("those steps are in order"), amount }
}

test "each eligible place goes in one part of the tally" {
  total = tally([
    place(1, [:invite, :agree]),
    place(2, [:invite, :agree, :withdraw, :invite, :agree]),
    place(4, [:invite, :refuse, :invite, :refuse, :invite, :agree]),
    place(8, []),
    place(16, [:invite]),
    place(32, [:invite, :refuse]),
    place(64, [:invite, :refuse, :invite, :refuse, :invite, :refuse]),
    place(128, [:invite, :agree, :exclude]),
  ])

  expect total == Tally {
    originals: 1,
    first: 2,
    second: 4,
    open_originals: 24,
    open_substitutes: 32,
    unfilled: 64,
  }

  expect total.original_rate() == Rate { part: 1, whole: 127 }
  expect total.rate_with_substitutes() == Rate { part: 7, whole: 127 }
}

test "a school that's stood down counts for nothing, and isn't a drop-out" {
  total = tally([
    Counted { progress: Progress { original: :agreed, first: :stood_down }, amount: 1 },
    Counted {
      progress: Progress { original: :refused, first: :agreed, second: :refused },
      amount: 2,
    },
    Counted {
      progress: Progress { original: :withdrawn, first: :stood_down, second: :refused },
      amount: 4,
    },
  ])

  expect total == Tally { originals: 1, first: 2, open_substitutes: 4 }
}

test "a rate is rounded down, and there's none of no places" {
  expect Rate { part: 8_496, whole: 10_000 }.text() == "84.9%"
  expect Rate { part: 2, whole: 3 }.text() == "66.6%"
  expect Rate { part: 1 << 55, whole: 1 << 55 }.text() == "100.0%"
  expect tally([]).original_rate().text() == "–"
}
