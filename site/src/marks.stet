// The small marks that show where a place stands.
import ../../share/progress { Progress, Turn }
import ../../share/stages { Stage }
import ../../src/activity { ShownEntry }
import ./wording { describe_change, status_at }

pub view StageBadge(stage: Stage) { <span class="badge {tone_of(stage)}">{stage.title}</span> }

table tone_of(stage: Stage) -> Literal {
  :to_invite                               => "primary"
  :to_chase                                => "warning"
  :taking_part                             => "success"
  :exhausted                               => "danger"
  :awaiting or :with_agency or :ineligible => "neutral"
}

pub view StatusBadge(progress: Progress, turn: Turn) {
  live status = progress.status(turn)

  <span class="badge" class.success={@status is :agreed} class.danger={@status.has_dropped_out()}>
    {status_at(progress, turn)}
  </span>
}

pub view QuickBadge() {
  <span class="badge warning">"Within an hour of invitation"</span>
}

// What a correction changed. Any other entry draws nothing.
pub view Changes(entry: ShownEntry) {
  correction = entry.correction else return

  for change in correction.changes() {
    <span class="change keeps-lines">{describe_change(change)}</span>
  }
}

// A place's three schools as beads on a string.
pub view Chain(progress: Progress) {
  live summary = Turn.all.map(turn => "{turn.title}: {status_at(progress, turn)}").join(". ")

  <span class="chain" role="img" aria-label={@summary} data-tip={@summary}>
    for turn in Turn.all key turn { <Bead progress={progress} turn={turn}/> }
  </span>
}

pub view Bead(progress: Progress, turn: Turn) {
  <span
    class="bead {progress.status(turn).name}"
    class.sealed={not progress.reveals(turn)}
    aria-hidden="true"
  >
    if progress.status(turn).has_dropped_out() {
      "×"
    } else if turn is :original {
      "O"
    } else {
      "{Int(turn)}"
    }
  </span>
}
