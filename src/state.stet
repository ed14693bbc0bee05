// What the server saves, and the rules that it follows. Rows are held in memory, and each change is
// synced to a log on disk before the reply is sent.
import server/members
import server/private_rows
import server/private_rows { Private }
import server/saved_state
import server/store
import ../share/progress { Turn }
import ../share/school_details { School, SchoolDetails }
import ./access
import ./records { Country, Entry, Lineup, Place, Survey, UserName }
import ./roles
import ./roles { Role }
import ./rules
import ./spelling

pub type State {
  pub survey: Survey = Survey {},
  pub request_count: Int = 0,  // how many have ever been made

  // By user id. Show these to others, and not email addresses.
  pub names: store.Table<Text, UserName> = store.Table(),
  pub countries: store.Table<Text, Country> = store.Table(),  // by code
  pub postings: store.Table<Text, Text> = store.Table(),  // each recruiter's country, by user id

  // By the country's code and the place's number. A private row's owner is that code.
  pub places: store.Table<(Text, Int), Place> = store.Table(),
  pub lineups: store.Table<(Text, Int), Private<Lineup>> = store.Table(),
  pub entries: store.Table<EntryKey, Private<Entry>, store.InMemory, EntryIndexes> = store.Table(),

  // By a place's key and a school's turn, the position of the entry that has its present details.
  // They stay there, so that a recruiter's change never opens the row that has sealed substitutes.
  pub latest_corrections: store.Table<(Text, Int, Int), Int> = store.Table(),
}

pub State is store.Tables

// A place's key, and then the entry's position in its history, from 0.
pub type EntryKey = (Text, Int, Int)

// `note_author_id` has only the entries that have a note.
data EntryIndexes { author_id: store.Index<Text>, note_author_id: store.Index<Text> }

EntryIndexes is store.Indexes<EntryKey, Private<Entry>> {
  fn add_keys(edit self, _key: EntryKey, stored: Private<Entry>) {
    entry = stored.read_for_index(@author_id)
    (author_id, has_note) = (copy entry.author_id, not entry.note.is_empty())
    @author_id.add(author_id)
    if has_note { @note_author_id.add(author_id) }
  }
}

pub fn State.has_logged(self, user_id: Str) -> Bool {
  claim result == any key: EntryKey {
    @entries.row(key) is some(stored)
      and stored.read(private_rows.read_as(stored.owner))?.author_id == user_id
  }

  @entries.count_by(it => it.author_id, user_id) > 0
}

// Whether anyone but this user has the name, or one that looks like it.
pub fn State.is_name_taken(self, name: Str, user_id: Str) -> Bool {
  claim result == any other_id: Text {
    other_id != user_id
      and @names.row(other_id) is some(other)
      and spelling.key_of(other) == spelling.key_of(name)
  }

  key = spelling.key_of(name)
  @names.all().keys().any(id => {
    id != user_id and @names.get(id) is some(other) and spelling.key_of(other) == key
  })
}

pub fn State.note_count(self, user_id: Str) -> Int {
  claim result == min(@notes_by(user_id), 1 << 50)  // An index counts no higher.

  @entries.count_by(it => it.note_author_id, user_id)
}

pub spec fn State.notes_by(self, user_id: Str) -> Int {
  @entries.rows_with(it => it.note_author_id, user_id).size()
}

// A school with its present details, even if it's sealed. The compiler lets only `access.school`
// and the rules call this.
pub fn State.school(self, code: Str, number: Int, turn: Turn) -> School? {
  claim result == access.saved_school(self, code, number, turn)

  stored = try @lineups.get((code, number))
  uploaded = (try stored.read(private_rows.read_as(code))).school(turn)
  index = @latest_corrections.get((code, number, Int(turn))) else return uploaded
  entry = try @entries.get((code, number, index))
  correction = try (try entry.read(private_rows.read_as(code))).correction
  if correction.turn != turn { return none }
  SchoolDetails { name, town, contact } = correction.to
  School { id: uploaded.id, name, town, contact }
}

// What someone is to one country.
pub type Actor = agency | recruiter | outsider

pub fn State.actor(self, user_id: Str, rank: Int, code: Str) -> Actor {
  // The rules and access.stet both call this, so only these claims would notice a mistake in it.
  claim (result is :agency) == (rank >= 1)
  claim (result is :recruiter) == (rank < 1 and @postings.row(user_id) == code)

  if roles.is_agency(rank) { return :agency }
  if @postings.get(user_id) == code { :recruiter } else { :outsider }
}

pub fn State.is_released(self, code: Str) -> Bool {
  claim result == (@countries.row(code) is some(country) and country.sample is :released)

  @countries.get(code)?.sample == some(:released)
}

pub fn State.is_closed(self, code: Str, now: Moment) -> Bool {
  claim result == (@countries.row(code) is some(country) and country.is_closed(now))

  @countries.get(code) is some(country) and country.is_closed(now)
}

pub const database = saved_state.Database<State>.new()

// Users sign in with an email address that they've shown is theirs. Their session is in a cookie.
pub const store_options: saved_state.Options = saved_state.Options {
  members: members.Options {
    token_transport: :cookie,
    names: :confirmed_emails,
    top_role: Role.admin.rank(),  // so that an admin who leaves can be removed by another
  },
}

pub State is saved_state.Stored {
  keeps_members = true
  keeps_jobs = true
  staff_role = Role.methodologist.rank()  // The lowest rank for an export that takes `Staff`.

  // This runs after every change, whichever mutation, job or sign-up made it. If a rule is broken,
  // nothing is saved.
  fn rules(before: State, after: State, edit tx: saved_state.Tx) {
    // A new table won't compile until it's listed here, and given a rule.
    State {
      survey: _,
      request_count: _,
      names,
      countries: _,
      postings: _,
      places: _,
      lineups: _,
      entries: _,
      latest_corrections: _,
    } = after

    is_agency = roles.is_agency(tx.role)

    only_own_name = names.all_changes(before.names, (member_id, _, _) => member_id == tx.user_id)
    kept_own_name =
      tx.keeps_rule("only the agency can set someone else's name", only_own_name or is_agency)
    proved require kept_own_name

    are_free = rules.gives_only_free_names(before, after)
    kept_apart = tx.keeps_rule("no account is given a name that another has", are_free)
    proved require kept_apart

    may_set_up = is_agency or rules.leaves_set_up_alone(before, after)
    kept_set_up = tx.keeps_rule("only the agency sets up the survey", may_set_up)
    proved require kept_set_up

    is_fixed = rules.keeps_released_samples(before, after)
    kept_samples = tx.keeps_rule("a released sample is never changed", is_fixed)
    proved require kept_samples

    still_count = rules.keeps_drop_outs_counted(before, after)
    kept_drop_outs = tx.keeps_rule("an original school's drop-out stays in the rates", still_count)
    proved require kept_drop_outs

    only_waits = rules.leaves_requests_to_the_agency(before, after, is_agency)
    kept_waiting = tx.keeps_rule("a request moves nothing until the agency grants it", only_waits)
    proved require kept_waiting

    is_in_order = rules.takes_allowed_steps(before, after, tx)
    kept_order = tx.keeps_rule("steps are taken in order, by those who may", is_in_order)
    proved require kept_order

    is_logged = rules.logs_each_step(before, after, tx)
    kept_logged = tx.keeps_rule("each step is in the history, under its author's name", is_logged)
    proved require kept_logged

    is_queued = rules.queues_each_request(before, after)
    kept_queue = tx.keeps_rule("each request joins the end of the agency's list", is_queued)
    proved require kept_queue

    only_grows = rules.only_adds_to_history(before, after)
    kept_history = tx.keeps_rule("the history is never rewritten", only_grows)
    proved require kept_history

    notes_stay = rules.keeps_notes_through_grants(before, after)
    kept_notes = tx.keeps_rule("a grant hides no note from while its request waited", notes_stay)
    proved require kept_notes

    has_names = rules.keeps_authors_names(before, after, tx)
    kept_names = tx.keeps_rule("whoever logs a step has a name, and keeps it", has_names)
    proved require kept_names

    has_room = is_agency or rules.keeps_to_note_limit(before, after, tx)
    kept_limit = tx.keeps_rule("a recruiter writes only so many notes", has_room)
    proved require kept_limit

    are_true = rules.logs_each_correction(before, after)
    kept_true = tx.keeps_rule("a school's details change just as its history says", are_true)
    proved require kept_true

    is_alone = rules.corrects_one_school(before, after)
    kept_alone = tx.keeps_rule("a correction changes nothing but one school's details", is_alone)
    proved require kept_alone

    may_correct = rules.corrects_only_what_they_may(before, after, tx)
    kept_rights = tx.keeps_rule("a recruiter corrects only a contact that they see", may_correct)
    proved require kept_rights
  }
}
