// How far one sampled place has come, and the steps that move it on. These are the rules of strict
// order, on plain values. Nothing here knows a school's name.

// A place's three schools, in the order that they're approached.
pub table Turn | title: Str {
  original     | "Original school"
  first        | "First substitute"
  second       | "Second substitute"
}

// A school is stood down if it was invited or had agreed when one ahead of it came back.
pub type Status = not_invited | invited | agreed | refused | withdrawn | stood_down

pub fn Status.has_dropped_out(self) -> Bool { self is :refused | :withdrawn }

// What a recruiter has asked of the agency.
pub type Request = exclusion | comeback(Turn)

// The school in question.
pub fn Request.turn(self) -> Turn {
  if self is :comeback(turn) { turn } else { :original }
}

// A substitute can't be invited or taking part while a school ahead of it is still in, so no value
// of this type has two schools that are.
pub data Progress {
  original: Status = :not_invited,
  first: Status = :not_invited,
  second: Status = :not_invited,
  is_ineligible: Bool = false,
  request: Request? = none,  // while it waits
}
  where are_in_order(original, first, second)
    and (request is not some(asked)
      or (not is_ineligible and may_be_asked(asked, original, first, second)))

fn are_in_order(original: Status, first: Status, second: Status) -> Bool {
  original != :stood_down
    and (first is :not_invited or original != :not_invited)
    and (second is :not_invited or first != :not_invited)
    and (first is not :invited | :agreed or original.has_dropped_out())
    and (second is not :invited | :agreed
      or (original.has_dropped_out() and first.has_dropped_out()))
}

fn may_be_asked(request: Request, original: Status, first: Status, second: Status) -> Bool {
  match request {
    :exclusion => not original.has_dropped_out()
    :comeback(:original) => original.has_dropped_out()
    :comeback(:first) => original.has_dropped_out() and first.has_dropped_out()
    :comeback(:second) =>
      original.has_dropped_out() and first.has_dropped_out() and second.has_dropped_out()
  }
}

// A request to come back is three steps here, because each is saved in histories and sent in calls
// by its name. Other code asks for a step's `kind`, or for its `request` if it needs the school.
// Claims and spec functions may still spell out the three, so as not to share a table's mistakes.
pub type Step =
  | invite
  | agree
  | refuse
  | withdraw
  | note
  | take_back
  | exclude
  | restore
  | ask_exclusion
  | ask_original_back
  | ask_first_back
  | ask_second_back
  | cancel
  | grant
  | decline
  | correct

// The steps as people tell them apart, where a request to come back is one kind for any school. The
// Activity's filter sends a kind's name and shows its `plural`, which the search reads too.
pub table StepKind | plural: Str {
  invite           | "Invitations"
  agree            | "Agreements"
  refuse           | "Refusals"
  withdraw         | "Withdrawals"
  note             | "Notes"
  take_back        | "Taken back"
  exclude          | "Marked ineligible"
  restore          | "Made eligible again"
  ask_exclusion    | "Requests to mark ineligible"
  ask_back         | "Requests to come back"
  cancel           | "Requests cancelled"
  grant            | "Requests granted"
  decline          | "Requests declined"
  correct          | "Details corrected"
}

pub table Step.kind(self) -> StepKind {
  :invite        => :invite
  :agree         => :agree
  :refuse        => :refuse
  :withdraw      => :withdraw
  :note          => :note
  :take_back     => :take_back
  :exclude       => :exclude
  :restore       => :restore
  :ask_exclusion => :ask_exclusion
  :ask_original_back or :ask_first_back or :ask_second_back => :ask_back
  :cancel        => :cancel
  :grant         => :grant
  :decline       => :decline
  :correct       => :correct
}

// The request that it makes.
pub table Step.request(self) -> Request? {
  :ask_exclusion     => :exclusion
  :ask_original_back => :comeback(:original)
  :ask_first_back    => :comeback(:first)
  :ask_second_back   => :comeback(:second)
  else               => none
}

pub fn Step.settles_request(self) -> Bool { self is :cancel | :grant | :decline }

pub fn Step.needs_note(self) -> Bool {
  self is :note | :take_back | :exclude | :restore | :decline | :correct or @request() is not none
}

// Whether it's something that passed between a recruiter and a school.
pub fn Step.is_contact(self) -> Bool { self is :invite | :agree | :refuse | :withdraw }

pub fn Progress.status(self, turn: Turn) -> Status {
  match turn {
    :original => @original
    :first => @first
    :second => @second
  }
}

// The school whose turn it is. Once all three have dropped out, that's still the last.
pub fn Progress.turn(self) -> Turn {
  claim (result is :original) == (@original is not :refused | :withdrawn)
  claim (result is :second)
    == (@original is :refused | :withdrawn and @first is :refused | :withdrawn)

  if not @original.has_dropped_out() { return :original }
  if not @first.has_dropped_out() { :first } else { :second }
}

pub fn Progress.has_no_school_left(self) -> Bool { @status(@turn()).has_dropped_out() }

// Whether recruiters may know which school this is. One that they've invited stays known after a
// school ahead of it has come back.
pub fn Progress.reveals(self, turn: Turn) -> Bool {
  claim result == match turn {
    :original => true
    :first => @original is :refused | :withdrawn or @first != :not_invited
    :second => (@original is :refused | :withdrawn and @first is :refused | :withdrawn)
      or @second != :not_invited
  }

  Int(turn) <= Int(@last_revealed())
}

pub fn Progress.last_revealed(self) -> Turn {
  if @latest_turn() is some(invited) and Int(invited) > Int(@turn()) { invited } else { @turn() }
}

// As if no school behind `last` had ever been approached.
pub fn Progress.up_to(self, last: Turn) -> Progress {
  claim every turn: Turn {
    result.status(turn) == if Int(turn) <= Int(last) { @status(turn) } else { :not_invited }
  }

  claim result.is_ineligible == @is_ineligible
  claim if last is :second { result == self }

  is_about_later = @request is some(request) and Int(request.turn()) > Int(last)
  Progress {
    ..self,
    first: if last is :original { :not_invited } else { @first },
    second: if last is :second { @second } else { :not_invited },
    request: if is_about_later { none } else { @request },
  }
}

// The last school that has been invited, or none if nobody has.
pub fn Progress.latest_turn(self) -> Turn? {
  if @second != :not_invited { return :second }
  if @first != :not_invited { return :first }
  if @original != :not_invited { :original } else { none }
}

// All that a recruiter's steps have to leave alone: eligibility, and each school that has dropped
// out.
pub spec fn Progress.could_lead_to(self, later: Progress) -> Bool {
  later.is_ineligible == @is_ineligible
    and (@original is not :refused | :withdrawn or later.original == @original)
    and (@first is not :refused | :withdrawn or later.first == @first)
    and (@second is not :refused | :withdrawn or later.second == @second)
}

// Returns none if the step can't be taken from here. Taking one back needs more than the statuses,
// so that's left to `Course.after`.
pub fn Progress.after(self, step: Step) -> Progress? {
  // Of these steps, only granting a comeback can seal a substitute again.
  claim if result is some(next) and not (step is :grant and @request is some(:comeback(_))) {
    every turn: Turn {
      if @reveals(turn) { next.reveals(turn) }
    }
  }

  // A school is revealed only by the refusal or the withdrawal of the last one ahead of it that was
  // still in.
  claim if result is some(next) {
    every turn: Turn {
      if next.reveals(turn) and not @reveals(turn) {
        step is :refuse | :withdraw and turn == next.turn()
      }
    }
  }

  if step is :note | :correct { return self }
  if @request is some(request) {
    return match (step, request) {
      (:cancel | :decline, _) => Progress { ..self, request: none }
      (:grant, :exclusion) => Progress { ..self, is_ineligible: true, request: none }
      (:grant, :comeback(turn)) => @with_comeback(turn)
      else => none
    }
  }

  match step {
    :exclude | :restore => {
      is_ineligible = step is :exclude
      if @is_ineligible == is_ineligible { none } else { Progress { ..self, is_ineligible } }
    }
    _ if @is_ineligible => none
    _ if step.request() is some(request) => {
      if may_be_asked(request, @original, @first, @second) {
        Progress { ..self, request }
      } else {
        none
      }
    }
    else => @with_status(@turn(), try status_after(@status(@turn()), step))
  }
}

// Every school ahead of it has dropped out, so one that's invited or agreed is behind it.
fn Progress.with_comeback(self, turn: Turn) -> Schools? {
  var others = @schools()
  if @status(@turn()) is :invited | :agreed { others = try @with_status(@turn(), :stood_down) }
  others.with_status(turn, :agreed)
}

table status_after(status: Status, step: Step) -> Status? {
  :not_invited or :stood_down | :invite   => :invited
  :invited                    | :agree    => :agreed
  :invited                    | :refuse   => :refused
  :agreed                     | :withdraw => :withdrawn
  _                           | _         => none
}

// The three statuses, with nothing else.
pub type Schools = Progress where not it.is_ineligible and it.request is none

pub fn Progress.schools(self) -> Schools {
  claim every turn: Turn { result.status(turn) == @status(turn) }

  Progress { ..self, is_ineligible: false, request: none }
}

// Returns none if that would put the schools out of order.
pub fn Progress.with_status(self, turn: Turn, status: Status) -> Schools? {
  original = if turn is :original { status } else { @original }
  first = if turn is :first { status } else { @first }
  second = if turn is :second { status } else { @second }
  if not are_in_order(original, first, second) { return none }
  Progress { original, first, second, is_ineligible: false, request: none }
}

// Rule 2. Every school ahead of one that's invited or taking part has dropped out, so no two are
// invited or taking part at once.
pub proof fn at_most_one_school_takes_part(progress: Progress) {
  claim every turn: Turn {
    every ahead: Turn {
      if progress.status(turn) is :invited | :agreed and Int(ahead) < Int(turn) {
        progress.status(ahead) is :refused | :withdrawn
      }
    }
  }
}

// The school whose turn it is can always be invited, answer and withdraw, in that order and in no
// other. The other two schools stay as they were.
pub proof fn schools_answer_in_order(progress: Progress, step: Step) {
  require step.is_contact()

  spec status = progress.status(progress.turn())
  claim (progress.after(step) is not none)
    == (not progress.is_ineligible
      and progress.request is none
      and (status, step) is (:not_invited | :stood_down, :invite)
        | (:invited, :agree)
        | (:invited, :refuse)
        | (:agreed, :withdraw))
  claim if progress.after(step) is some(next) {
    (step, next.status(progress.turn())) is (:invite, :invited)
      | (:agree, :agreed)
      | (:refuse, :refused)
      | (:withdraw, :withdrawn)
  }

  claim if progress.after(step) is some(next) { next.is_ineligible == progress.is_ineligible }
  claim if progress.after(step) is some(next) {
    every turn: Turn {
      (next.status(turn) != progress.status(turn)) == (turn == progress.turn())
    }
  }
}

// A note, a correction and a change of eligibility leave all three statuses as they were. An
// ineligible place takes no step but a note or a correction, until it's restored.
pub proof fn other_steps_move_no_school(progress: Progress, step: Step) {
  claim progress.after(:note) == some(progress)
  claim progress.after(:correct) == some(progress)
  claim progress.after(:exclude)
    == if progress.is_ineligible or progress.request is not none {
      none
    } else {
      some(Progress { ..progress, is_ineligible: true })
    }

  claim progress.after(:restore)
    == if progress.is_ineligible {
      some(Progress { ..progress, is_ineligible: false })
    } else {
      none
    }

  claim if progress.is_ineligible and step is not :note | :correct | :restore {
    progress.after(step) is none
  }
}

// Rule 10. Only a grant does more than make a request wait, or end its wait.
pub proof fn a_request_waits_until_it_is_settled(progress: Progress, step: Step) {
  claim if progress.request is not none {
    (progress.after(step) is not none) == (step is :note | :correct | :cancel | :grant | :decline)
  }

  claim if progress.after(step) is some(next) {
    match step {
      :note | :correct => next == progress
      :cancel | :decline => progress.request is not none
        and next == Progress { ..progress, request: none }
      :grant => progress.request is not none and next.request is none
      _ if step.request() is some(request) => next == Progress { ..progress, request }
      else => next.request is none
    }
  }
}

pub proof fn granting_ineligibility_marks_the_place(progress: Progress) {
  claim (progress.after(:ask_exclusion) is not none)
    == (not progress.is_ineligible
      and progress.request is none
      and progress.original is not :refused | :withdrawn)
  claim if progress.after(:ask_exclusion) is some(waiting) {
    waiting.after(:grant) == progress.after(:exclude)
  }
}

// A school can be asked back just when it and every school ahead of it have dropped out. The grant
// makes it agreed, stands down a school behind it that's invited or agreed, and moves no other.
pub proof fn a_school_comes_back_in_one_step(progress: Progress, step: Step, turn: Turn) {
  require (step, turn) is (:ask_original_back, :original)
    | (:ask_first_back, :first)
    | (:ask_second_back, :second)

  claim (progress.after(step) is not none)
    == (not progress.is_ineligible and progress.request is none and every other: Turn {
      Int(other) > Int(turn) or progress.status(other) is :refused | :withdrawn
    })

  claim if progress.after(step) is some(waiting) {
    waiting.after(:grant) is some(next) and not next.is_ineligible and every other: Turn {
      next.status(other) == match progress.status(other) {
        _ if other == turn => :agreed
        :invited | :agreed => :stood_down
        else => progress.status(other)
      }
    }
  }
}

// Whether one step that moves a school leads from here to `later`.
pub spec fn Progress.moves_to(self, later: Progress) -> Bool {
  [Step.invite, :agree, :refuse, :withdraw].any(step => @after(step) == some(later))
    or [Step.ask_original_back, :ask_first_back, :ask_second_back].any(step => {
      @after(step) is some(waiting) and waiting.after(:grant) == some(later)
    })
}
