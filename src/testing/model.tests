// A plain model of one place, which shares none of its rules with share/progress.stet.
import random
import ../../share/progress { Step }
import ../../share/reasons { Reason }

// `standing` has the steps that moved a school and haven't been taken back, where a grant is a
// comeback.
pub data Model { standing: List<Move> = [], is_ineligible: Bool = false, asked: Step? = none }

pub data Move { school: Int, step: Step, reason: Reason? }

// The latest standing step that was about this school.
pub fn Model.latest(self, school: Int) -> Move? { @standing.last_where(it => it.school == school) }

pub fn Model.status(self, school: Int) -> Text {
  var status = "not_invited"
  for move in @standing {
    if move.school == school {
      status = match move.step {
        :invite => "invited"
        :refuse => "refused"
        :withdraw => "withdrawn"
        else => "agreed"
      }
    } else if move.step is :grant and status is "invited" | "agreed" {
      status = "stood_down"
    }
  }

  status
}

fn Model.has_dropped_out(self, school: Int) -> Bool { @status(school) is "refused" | "withdrawn" }

// The first school that hasn't dropped out, or 3.
pub fn Model.turn(self) -> Int { [0, 1, 2].find_where(it => not @has_dropped_out(it)) else 3 }

pub fn Model.agreed_school(self) -> Int? { [0, 1, 2].find_where(it => @status(it) == "agreed") }

const comebacks: List<Step> = [:ask_original_back, :ask_first_back, :ask_second_back]

fn Model.allows(self, step: Step, is_agency: Bool) -> Bool {
  (last, status) = (@standing.last()?.step, if @turn() < 3 { @status(@turn()) } else { "" })
  is_recruiting = not is_agency and not @is_ineligible
  match step {
    :note | :correct => true
    :cancel => @asked is not none and not is_agency
    :grant | :decline => @asked is not none and is_agency
    _ if @asked is not none => false
    :ask_exclusion => is_recruiting and @turn() == 0
    :invite => is_recruiting and status is "not_invited" | "stood_down"
    :agree | :refuse => is_recruiting and status == "invited"
    :withdraw => is_recruiting and status == "agreed"
    :take_back if is_agency => not @is_ineligible and last is not none
    :take_back => is_recruiting and last is some(:invite | :agree)
    :exclude => is_agency and not @is_ineligible and @turn() == 0
    :restore => is_agency and @is_ineligible
    else => is_recruiting and comebacks.find(step) is some(school) and school < @turn()
  }
}

// Returns whether the step is allowed.
pub fn Model.try_step(edit self, step: Step, is_agency: Bool, reason: Reason? = none) -> Bool {
  if not @allows(step, is_agency) { return false }
  match step {
    :note | :correct => {}
    :take_back => _ = @standing.pop()
    :exclude | :restore => @is_ineligible = step is :exclude
    :invite | :agree | :refuse | :withdraw => @standing.push(Move { school: @turn(), step, reason })
    :cancel | :decline => @asked = none
    :grant => match comebacks.find(@asked.take() else panic("it was allowed")) {
      some(school) => @standing.push(Move { school, step, reason })
      none => @is_ineligible = true
    }
    else => @asked = step
  }

  true
}

// A step, and whether the agency tries it. Most are allowed, so that a run gets to its comebacks.
pub fn Model.random_step(self, edit dice: random.Rng) -> (Step, Bool) {
  if dice.below(4) == 0 {
    return (Step.all[dice.below(Step.all.size)], dice.below(2) == 0)
  }

  often = [Step.invite, :invite, :agree, :refuse, :refuse, :withdraw, :withdraw, :grant, :restore]
  allowed = (Step.all[..] + often + often)
    .flat_map(step => [(step, false), (step, true)])
    .filter(((step, is_agency)) => @allows(step, is_agency))
  allowed[dice.below(allowed.size)]
}
