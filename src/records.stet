// The rows that the server saves. A form shows the message that follows each `where`.
import time
import ../share/course { Course }
import ../share/progress { Progress, Request, Schools, Step, Turn }
import ../share/reasons { Reason }
import ../share/school_details { Correction, School }
import ../share/standard { Standard }

pub type UserName = Text
  where not it.is_blank() and it.char_count() <= 100, "Enter a name of up to 100 characters."

pub type Title = Text
  where not it.is_blank() and it.char_count() <= 100, "Enter a title of up to 100 characters."

pub data Survey { title: Title = "School survey", standard: Standard = Standard {} }

pub type CountryName = Text
  where not it.is_blank() and it.char_count() <= 60, "Enter a name of up to 60 characters."

// Recruiters see nothing of a draft, which the agency may still replace. Each upload has a new id.
pub type Sample = missing | draft(upload_id: Text) | released

// With no `last_day`, recruiting goes on until the agency sets one.
pub data Country { name: CountryName, last_day: time.Date? = none, sample: Sample = :missing }

// A day has ended everywhere 12 hours after it has in UTC, so no country loses part of its last.
pub fn Country.is_closed(self, now: Moment) -> Bool {
  // A date stops at the year 9999, so this is only about a clock between 1970 and then.
  claim if 0 <= now.micros() <= 1000 * time.max_millis {
    result
      == (@last_day is some(day)
        and now.micros() >= day.start_of_day().micros() + 36 * 3_600_000_000)
  }

  day = @last_day else return false
  today = time.date(now - 12h)
  proof time.epoch_day_is_monotonic(day, today)
  today > day
}

// In characters, for each cell of an upload and each value of a correction.
pub const max_detail_size = 200

// A place's three schools, as they were uploaded. This is the secret that the app keeps.
pub data Lineup { original: School, first: School, second: School }

pub fn Lineup.school(self, turn: Turn) -> School {
  match turn {
    :original => @original
    :first => @first
    :second => @second
  }
}

pub type PlaceNumber = Int where 1 <= it <= 999_999

pub type FourDecimals = Decimal(4)

// How much a place counts for in the weighted rates, such as the students that it stands for.
pub type Weight = FourDecimals where 0 < it <= 100_000_000

// One slot in a country's sample. Its schools are in a table of their own.
pub data Place {
  stratum: Text,
  weight: Weight,
  progress: Progress = Progress {},
  entry_count: Size = 0,
  last_entry_at: Moment? = none,  // leaving out corrections of a school that was sealed
  asked: Asked? = none,
  earlier: List<Schools> = [],  // as in Course
}

pub fn Place.course(self) -> Course { Course { progress: @progress, earlier: @earlier } }

// A place's latest request. `serial` puts the whole survey's requests in order, which their times
// can't, since two may be made in one millisecond.
pub data Asked { serial: Int, entry_index: Size }

pub type Note = Text where it.char_count() <= 2_000, "Keep the note to 2,000 characters."

// How many of one recruiter's entries may have a note. A history is never erased, so without a
// limit one account could fill the server. This bounds their other entries too, since a place has
// room for nine steps at a time, and making more room, by a take-back or a request, needs a note.
pub const max_notes = 5_000

// One step in a place's history. `in_question` is the school that a note is about, if a request was
// waiting. An earlier release's notes don't have it, so it can't be worked out from `from`.
pub data Entry {
  step: Step,
  from: Progress,
  to: Progress,
  reason: Reason?,
  note: Frozen<Note>,  // so that a copy of a history shares its notes with the store
  author_id: Text,
  at: Moment,
  correction: Frozen<Correction>? = none,
  in_question: Turn? = none,
}

// The school that the entry is about. A drop-out passes the turn on, and a comeback returns it, so
// taking either back is about the earlier of two schools.
pub fn Entry.turn(self) -> Turn {
  // `State.rules` only saves an entry whose step leads from `from` to `to`.
  claim if @is_a_step() { @is_about(result) }

  if @correction is some(correction) { return correction.turn }
  if @step is :note and @in_question is some(turn) { return turn }
  if @request() is some(request) { return request.turn() }
  if @step is :take_back and Int(@to.turn()) < Int(@from.turn()) {
    @to.turn()
  } else {
    @from.turn()
  }
}

// A request or a comeback also records how the schools behind its own had answered. This leaves out
// those behind `last`.
pub fn Entry.up_to(take self, last: Turn) -> Entry {
  Entry { ..self, from: @from.up_to(last), to: @to.up_to(last) }
}

// The request that the entry makes or settles.
pub fn Entry.request(self) -> Request? {
  if @step.settles_request() { @from.request } else { @step.request() }
}

pub spec fn Entry.is_a_step(self) -> Bool {
  if (@step is :correct) == (@correction is none) { return false }
  if @step is :take_back { @to.moves_to(@from) } else { @from.after(@step) == some(@to) }
}

// An entry is about the first school whose status or details it changed, or else the one whose
// request it made, settled or was a note on. Any other is about the school whose turn it was.
pub spec fn Entry.is_about(self, turn: Turn) -> Bool {
  if @from.original != @to.original { return turn is :original }
  if @from.first != @to.first { return turn is :first }
  if @from.second != @to.second { return turn is :second }
  if @correction is some(correction) { return turn == correction.turn }
  if @step is :note and @in_question is some(asked) { return turn == asked }
  match (@from.request, @to.request) {
    (none, some(:comeback(asked))) | (some(:comeback(asked)), none) => turn == asked
    else => turn == @from.turn()
  }
}
