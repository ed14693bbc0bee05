// Returns where these steps lead, or none if one of them can't be taken.
pub fn course_after(steps: [Step], start: Progress = Progress {}) -> Course? {
  var course = Course { progress: start }
  for step in steps { course = try course.after(step) }
  course
}

test "nothing has to be remembered while the schools are approached in order" {
  steps = [Step.invite, :agree, :withdraw, :invite, :refuse, :note, :invite, :agree]
  expect course_after(steps[..each(0..=8)])?.earlier.is_empty() == true
}

test "a school whose fresh invitation is taken back is stood down again" {
  start = Progress { original: :withdrawn, first: :stood_down }
  expect course_after([:invite, :take_back], start: start) == Course { progress: start }
  expect course_after([:invite, :agree, :note, :take_back, :take_back], start: start)
    == Course { progress: start }
}

test "a comeback stands down the school that was in, and taking it back restores that one" {
  behind = each(Status.not_invited, :invited, :agreed, :refused, :withdrawn)
  start = Progress { original: :refused, first: :withdrawn, second: behind }
  second = if behind is :invited | :agreed { Status.stood_down } else { behind }
  expect course_after([:ask_original_back, :grant], start: start)?.progress
    == Progress { original: :agreed, first: :withdrawn, second }
  expect course_after([:ask_first_back, :grant], start: start)?.progress
    == Progress { original: :refused, first: :agreed, second }
  expect course_after(
    [each(Step.ask_original_back, :ask_first_back), :grant, :take_back],
    start: start,
  ) == Course { progress: start }
}
