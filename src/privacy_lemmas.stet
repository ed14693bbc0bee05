// Each lemma says that one part of a reply is the same in two states that look alike.
part of privacy

proof fn same_codes(db: State, other: State, user: User) {
  require user.role < 1 and look_alike(db, other, user)
  claim identical(access.visible_codes(db, user), access.visible_codes(other, user))

  same_members_sorted(
    access.visible_codes(db, user),
    access.visible_codes(other, user),
    (a, b) => a < b,
  )
}

proof fn same_places(db: State, other: State, user: User, code: Str) {
  require user.role < 1 and look_alike(db, other, user)
  claim identical(access.visible_places(db, user, code), access.visible_places(other, user, code))

  if access.may_see_sample(db, user, code) {
    same_members_sorted(
      access.place_rows(db, code),
      access.place_rows(other, code),
      (a, b) => a.0 < b.0,
    )
  }
}

proof fn same_own_places(db: State, other: State, user: User) {
  require user.role < 1 and look_alike(db, other, user)
  claim every code: Text {
    identical(access.visible_places(db, user, code), access.visible_places(other, user, code))
  } by {
    same_places(db, other, user, code)
  }
}

proof fn same_schools(db: State, other: State, user: User, code: Str) {
  require user.role < 1 and look_alike(db, other, user)
  claim every number: Int {
    every turn: Turn {
      identical(
        access.visible_school(db, user, code, number, turn),
        access.visible_school(other, user, code, number, turn),
      )
    }
  }
}

proof fn same_history(db: State, other: State, user: User, code: Str, number: Int) {
  require user.role < 1 and look_alike(db, other, user)
  claim identical(
    access.visible_history(db, user, code, number),
    access.visible_history(other, user, code, number),
  )
  claim every entry in access.visible_history(db, user, code, number) {
    db.names.row(entry.author_id) == other.names.row(entry.author_id)
  }

  prove every index: Int {
    identical(
      access.visible_entry(db, user, code, number, index),
      access.visible_entry(other, user, code, number, index),
    )
  }

  if access.may_see_sample(db, user, code) {
    same_members_sorted(
      access.entry_keys(db, code, number),
      access.entry_keys(other, code, number),
      (a, b) => a < b,
    )
  }
}

proof fn same_histories(db: State, other: State, user: User, code: Str) {
  require user.role < 1 and look_alike(db, other, user)
  claim identical(
    access.visible_histories(db, user, code),
    access.visible_histories(other, user, code),
  )

  same_places(db, other, user, code)
  prove every number: Int {
    identical(
      access.visible_history(db, user, code, number),
      access.visible_history(other, user, code, number),
    )
  } by {
    same_history(db, other, user, code, number)
  }
}

proof fn same_shown_history(db: State, other: State, user: User, code: Str, number: Int) {
  require user.role < 1 and look_alike(db, other, user)
  claim identical(
    activity.shown_history(db, user, code, number),
    activity.shown_history(other, user, code, number),
  )

  same_schools(db, other, user, code)
  same_history(db, other, user, code, number)
}

proof fn same_activity(db: State, other: State, user: User, code: Str) {
  require user.role < 1 and look_alike(db, other, user)
  claim identical(
    activity.shown_histories(db, user, code),
    activity.shown_histories(other, user, code),
  )

  same_places(db, other, user, code)
  prove every number: Int {
    identical(
      activity.shown_history(db, user, code, number),
      activity.shown_history(other, user, code, number),
    )
  } by {
    same_shown_history(db, other, user, code, number)
  }
}

proof fn same_offers(db: State, other: State, user: User, now: Moment, code: Str) {
  require user.role < 1 and look_alike(db, other, user)
  claim if db.postings.row(user.id) == code {
    every course: Course {
      every step: Step {
        access.offers(db, user, code, course, step, now)
          == access.offers(other, user, code, course, step, now)
      }
    }
  }
}

proof fn same_rate_rows(db: State, other: State, user: User, now: Moment) {
  require user.role < 1 and look_alike(db, other, user)
  claim identical(sheets.listed_rates(db, user, now), sheets.listed_rates(other, user, now))

  same_codes(db, other, user)
  prove every code in access.visible_codes(db, user) {
    identical(sheets.rates_of(db, user, now, code), sheets.rates_of(other, user, now, code))
  } by {
    same_places(db, other, user, code)
  }
}

proof fn same_school_rows(db: State, other: State, user: User, now: Moment, code: Str) {
  require user.role < 1 and look_alike(db, other, user)
  claim identical(
    sheets.listed_schools(db, user, now, code),
    sheets.listed_schools(other, user, now, code),
  )

  same_places(db, other, user, code)
  same_schools(db, other, user, code)
  prove every (number, place) in access.visible_places(db, user, code) {
    identical(
      sheets.listed_at(db, user, now, code, number, place),
      sheets.listed_at(other, user, now, code, number, place),
    )
  }
}
