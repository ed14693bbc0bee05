import ./course { course_after }

// Returns where these steps lead from a new place, or none if one of them can't be taken.
pub fn progress_after(steps: [Step]) -> Progress? { course_after(steps)?.progress }

fn revealed_after(steps: [Step]) -> List<Turn> {
  progress = progress_after(steps) else panic("those steps are in order")
  Turn.all.filter(turn => progress.reveals(turn))
}

test "each refusal or withdrawal reveals one more school" {
  expect revealed_after([]) == [:original]
  expect revealed_after([:invite, :agree]) == [:original]
  expect revealed_after([:invite, :refuse]) == [:original, :first]
  expect revealed_after([:invite, :agree, :withdraw]) == [:original, :first]
  expect revealed_after([:invite, :refuse, :invite, :agree]) == [:original, :first]
  expect revealed_after([:invite, :refuse, :invite, :refuse]) == [:original, :first, :second]
}

test "each step gives its status to the school whose turn it is" {
  expect progress_after([:invite, :agree, :withdraw, :invite, :refuse, :invite, :agree])
    == Progress { original: :withdrawn, first: :refused, second: :agreed }
}

test "a school can't answer before it's invited, or withdraw before it agrees" {
  expect progress_after([each(Step.agree, :refuse, :withdraw, :take_back)]) is none
  expect progress_after([:invite, each(Step.invite, :withdraw)]) is none
}

test "there's nobody to invite once all three have dropped out" {
  expect progress_after([:invite, :refuse, :invite, :refuse, :invite, :refuse, :invite]) is none
}

test "steps are taken back latest first, which seals a substitute again" {
  expect revealed_after([:invite, :refuse, :invite, :take_back]) == [:original, :first]
  expect revealed_after([:invite, :refuse, :invite, :take_back, :take_back]) == [:original]
}

test "an ineligible place reveals no substitute, and waits until it's restored" {
  expect revealed_after([:invite, :exclude]) == [:original]
  expect progress_after([:invite, :exclude, each(Step.refuse, :take_back, :exclude)]) is none
  expect progress_after([:invite, :exclude, :note, :restore]) == Progress { original: :invited }
}

test "a school that has been invited stays known once one ahead of it is back, and no other does" {
  behind = each(Status.refused, :stood_down)
  back = Progress { original: :agreed, first: behind }
  expect Turn.all.filter(turn => back.reveals(turn)) == [:original, :first]
}

test "the turn passes to the first school that hasn't dropped out, which is invited afresh" {
  back = Progress { original: :agreed, first: :refused, second: :stood_down }
  left = back.after(:withdraw) else panic("it had agreed")
  expect left.turn() is :second and left.after(:agree) is none
  expect left.after(:invite)?.second == some(:invited)
}

// The Activity's addresses have these names, so a saved link depends on them.
test "a step's kind has the step's own name, unless it's a request to come back" {
  for step in Step.all {
    expect step.kind().name
      == if step.request() is some(:comeback(_)) { "ask_back" } else { step.name }
  }
}
