// A place's progress and how it came about, which is what taking a step back needs.
import ./progress { Progress, Schools, Status, Step, Turn }

// `earlier` has the schools as they were before each standing step, oldest first. It leaves out the
// first steps, for as long as the statuses themselves tell what those were. So it's empty unless a
// school has come back.
pub data Course { progress: Progress = Progress {}, earlier: List<Schools> = [] }

// Returns none if the step can't be taken from here.
pub fn Course.after(self, step: Step) -> Course? {
  claim if step != :take_back { result?.progress == @progress.after(step) }

  if step is :take_back {
    if @progress.is_ineligible or @progress.request is not none { return none }
    return Course {
      progress: try @before_last_move(),
      earlier: @earlier[..max(0, @earlier.size - 1)],
    }
  }

  (progress, was) = (try @progress.after(step), @progress.schools())
  is_evident = @earlier.is_empty() and evident_before(progress) == some(was)
  if progress.schools() == was or is_evident { return Course { ..self, progress } }
  Course { progress, earlier: @earlier + [was] }
}

// The schools just before the latest standing step that moved one, or none if there's no such step.
pub fn Course.before_last_move(self) -> Schools? {
  if @earlier.last() is some(schools) { schools } else { evident_before(@progress) }
}

// Until a school comes back, the latest step is that of the last school that was invited.
fn evident_before(progress: Progress) -> Schools? {
  turn = try progress.latest_turn()
  progress.with_status(turn, try status_before(progress.status(turn)))
}

table status_before(status: Status) -> Status? {
  :invited                    => :not_invited
  :agreed or :refused         => :invited
  :withdrawn                  => :agreed
  :not_invited or :stood_down => none
}

// A step that moves a school can always be taken back, which leaves no trace of it here. Any other
// step changes nothing about what taking back will do.
pub proof fn taking_back_undoes_one_step(course: Course, step: Step) {
  require step != :take_back

  spec schools = course.progress.schools()
  claim if course.after(step) is some(next) {
    if next.progress.schools() == schools {
      next.earlier == course.earlier
    } else {
      next.after(:take_back) == some(Course { ..course, progress: schools })
    }
  }
}

// An earlier release remembered nothing, and its places can still take their steps back.
pub proof fn steps_in_order_need_no_remembering(progress: Progress, step: Step) {
  require step.is_contact() and is_untouched_by_comebacks(progress)
  claim if Course { progress }.after(step) is some(next) {
    next.earlier.is_empty() and is_untouched_by_comebacks(next.progress)
  }
}

spec fn is_untouched_by_comebacks(progress: Progress) -> Bool {
  Progress { original, first, second, .. } = progress
  (first is :not_invited or (first != :stood_down and original is :refused | :withdrawn))
    and (second is :not_invited or (second != :stood_down and first is :refused | :withdrawn))
}

// Whether each remembered state leads to the next by one step. That's true if there are none, as at
// a new place or one that an earlier release saved.
pub spec fn Course.is_sound(self) -> Bool {
  (every i in 1..@earlier.size { @earlier[i - 1].moves_to(@earlier[i]) })
    and (@earlier.last() is not some(last) or last.moves_to(@progress.schools()))
}

pub proof fn every_step_keeps_a_course_sound(course: Course, step: Step) {
  require course.is_sound()
  claim if course.after(step) is some(next) { next.is_sound() }
}

// Taking back can't be used to reach anything new, since it only returns to where a step came from.
// Nor does it reopen a request.
pub proof fn taking_back_does_nothing_else(course: Course) {
  require course.is_sound()
  claim if course.after(:take_back) is some(back) {
    back.progress.moves_to(course.progress) and back.progress.request is none
  }
}

// Rule 1. Out of its turn, a substitute is known only while its status isn't `not_invited`. It gets
// another only by an invitation in its turn, and loses it only by a take-back.
pub proof fn a_school_is_first_invited_in_its_turn(course: Course, step: Step, turn: Turn) {
  require course.is_sound()

  spec from = course.progress
  claim if course.after(step)?.progress is some(to) {
    match (from.status(turn) is :not_invited, to.status(turn) is :not_invited) {
      (true, false) => step is :invite and turn == from.turn()
      (false, true) => step is :take_back and from.status(turn) is :invited
      else => true
    }
  }
}
