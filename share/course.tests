// Returns where these steps lead, or none if one of them can't be taken.
pub fn course_after(steps: [Step], start: Progress = Progress {}) -> Course? {
  var course = Course { progress: start }
  for step in steps { course = try course.after(step) }
  course
}

test "nothing has to be remembered while the schools are approached in order" {
  steps = [Step.invite, :agree, :withdraw, :invite, :refuse, :note, :invite, :agree]
  expect course_after(steps[..each(0..=8)])?.earlier.is_empty() == true
}

test "a school whose fresh invitation is taken back is stood down again" {
  start = Progress { original: :withdrawn, first: :stood_down }
  expect course_after([:invite, :take_back], start: start) == Course { progress: start }
  expect course_after([:invite, :agree, :note, :take_back, :take_back], start: start)
    == Course { progress: start }
}
