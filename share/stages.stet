// What a place is waiting for, which is how a recruiter sorts their work.
import ./progress { Progress }

pub table Stage | title: Str {
  to_invite     | "To invite"
  to_chase      | "To chase"
  awaiting      | "Awaiting answer"
  with_agency   | "With the agency"
  taking_part   | "Taking part"
  exhausted     | "No school left"
  ineligible    | "Ineligible"
}

// An open invitation needs chasing once nothing has been logged at its place for this many days.
pub const patience_days = 10

pub fn stage_of(progress: Progress, last_entry_at: Moment?, now: Moment) -> Stage {
  if progress.is_ineligible { return :ineligible }
  if progress.request is not none { return :with_agency }
  is_quiet = last_entry_at is some(at) and now - at >= 24h * patience_days
  match progress.status(progress.turn()) {
    :not_invited | :stood_down => :to_invite
    :invited => if is_quiet { :to_chase } else { :awaiting }
    :agreed => :taking_part
    :refused | :withdrawn => :exhausted
  }
}
