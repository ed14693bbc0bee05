import calls { Edit, Seen }
import extra/data_table { Query }
import server/access_test { Customer }
import server/scenarios { TestClient, anonymous }
import server/two_worlds
import ../share/progress { Step }
import ../share/tally { Basis }
import ./activity
import ./main { play }
import ./people
import ./places
import ./report
import ./requests
import ./samples
import ./steps
import ./testing/accounts { invited, signed_in }
import ./testing/actions { correcting, log_steps, logging }
import ./testing/readings { place_of }
import ./testing/set_ups { add_country, open_country, open_norway, uploading, version }
import ./testing/values { sample_text }

// This fails if a user can see or change what's another's, or use what's only for staff. It finds
// each export by itself.
test "each route keeps users apart" with scenarios {
  set_time_limit(5m)
  access_test.run(play, set_up_users, [
    :shared("/_calls/account/join"),
    :shared("/_calls/reset/*"),
  ])
}

// A test of two worlds plays a scene twice, changing only a secret, and fails if any route then
// sends an outsider something different.
test "only the agency can tell what someone's email address is" with scenarios {
  set_time_limit(5m)
  two_worlds.run(play, worlds => {
    (admin, (bo, _)) = (signed_in("admin"), invited("bo"))
    _ = worlds.secretly_either(
      owner: admin,
      outsiders: [bo, anonymous()],
      () => admin.post_call(Server.people.invite("Ann", "ann@example.com", :recruiter, none)),
      () => admin.post_call(Server.people.invite("Ann", "amy@example.com", :recruiter, none)),
    )

    expect bo.send(uploading("NOR", sample_text(1))) fails e and e.kind is :forbidden
  })
}

// These have too many combinations of arguments for `two_worlds` to try them all.
fn ask_about_norway(outsider: TestClient) {
  for number in 1..=2 {
    for page in 1..=2 {
      _ = outsider.post_call(Server.places.one("NOR", number, page))
    }
  }

  for basis in Basis.all {
    _ = outsider.post_call(Server.report.of_country("NOR", basis))
  }

  for search in ["", "birch", "cedar", "willow", "refusals"] {
    _ = outsider.post_call(Server.activity.of_country("NOR", Query { search }))
  }
}

// Place 1's original school has refused, and place 2's has agreed. Logging a drop-out is meant to
// reveal a substitute, so the scene itself tries every other step.
test "a recruiter can't tell which schools their sealed substitutes are" with scenarios {
  set_time_limit(5m)
  sealed = each("Cedar", "Birch 2")
  two_worlds.run(
    play,
    worlds => {
      admin = signed_in("admin")
      add_country(admin, "NOR", "Norway")
      (ann, _) = invited("ann", :recruiter, "NOR")
      _ = worlds.secretly_either(
        owner: admin,
        outsiders: [copy ann, anonymous()],
        () => admin.post_call(uploading("NOR", sample_text(2))),
        () => admin.post_call(uploading("NOR", sample_text(2).replace(sealed, "Willow"))),
      )

      admin.send(Server.samples.release(version(admin, "NOR")))
      log_steps(ann, 1, [:invite, :refuse, :invite])
      ann.send(Server.steps.invite_all(Seen.of([place_of(ann, 2).bookmark])))
      log_steps(ann, 2, [:agree])
      for step in Step.all.filter(it => it != :withdraw) {
        _ = ann.post_call(logging(ann, 2, step))
      }

      log_steps(ann, 2, [:agree])
      ask_about_norway(ann)
      expect ann.send(uploading("NOR", sample_text(2))) fails e and e.kind is :forbidden
    },
    except: ["POST /_calls/steps/log"],
  )
}

test "a recruiter can't tell which sealed substitute was corrected, or how" with scenarios {
  set_time_limit(5m)
  two_worlds.run(
    play,
    worlds => {
      (admin, ann) = open_norway()
      (renaming, moving) =
        (correcting(admin, 1, :first, name: "Willow"), correcting(admin, 1, :second, town: "Oslo"))
      _ = worlds.secretly_either(
        owner: admin,
        outsiders: [copy ann],
        () => admin.post_call(renaming),
        () => admin.post_call(moving),
      )

      ann.send(Server.steps.invite_all(Seen.of([place_of(ann, 1).bookmark])))
      log_steps(ann, 1, [:agree, :correct])
      ask_about_norway(ann)
      expect ann.send(uploading("NOR", sample_text(2))) fails e and e.kind is :forbidden
    },
    except: ["POST /_calls/steps/log"],
  )
}

test "a recruiter can't tell what's in their country's draft" with scenarios {
  set_time_limit(5m)
  two_worlds.run(play, worlds => {
    admin = signed_in("admin")
    add_country(admin, "NOR", "Norway")
    (ann, _) = invited("ann", :recruiter, "NOR")
    _ = worlds.secretly_either(
      owner: admin,
      outsiders: [copy ann],
      () => admin.post_call(uploading("NOR", sample_text(1))),
      () => admin.post_call(uploading("NOR", sample_text(2).replace("Ash", "Willow"))),
    )

    expect place_of(ann, 1) fails e and e.kind is :not_found
    releasing = Server.samples.release(version(admin, "NOR"))
    expect ann.send(releasing) fails e and e.kind is :forbidden
  })
}

test "a recruiter can't tell how another country's schools have answered" with scenarios {
  set_time_limit(5m)
  two_worlds.run(play, worlds => {
    (admin, ann) = open_norway()
    open_country(admin, "CHL", "Chile", sample_text(1))
    (bo, _) = invited("bo", :recruiter, "CHL")
    log_steps(ann, 1, [:invite])
    (agreement, refusal) = (logging(ann, 1, :agree), logging(ann, 1, :refuse))
    _ = worlds.secretly_either(
      owner: ann,
      outsiders: [copy bo],
      () => ann.post_call(agreement),
      () => ann.post_call(refusal),
    )

    ask_about_norway(bo)
    expect bo.send(agreement) fails e and e.kind is :not_found
  })
}

// Bo's request gets a serial that depends on Ann's. The proof of privacy takes each of a country's
// own places as given, so it wouldn't notice if that were sent.
test "a recruiter can't tell whether another country has made a request" with scenarios {
  set_time_limit(5m)
  two_worlds.run(play, worlds => {
    (admin, ann) = open_norway()
    open_country(admin, "CHL", "Chile", sample_text(2))
    (bo, _) = invited("bo", :recruiter, "CHL")
    (request, note) = (logging(ann, 1, :ask_exclusion), logging(ann, 1, :note))
    _ = worlds.secretly_either(
      owner: ann,
      outsiders: [copy bo],
      () => ann.post_call(request),
      () => ann.post_call(note),
    )

    log_steps(bo, 1, [:ask_exclusion], "CHL")
    _ = place_of(bo, 1, "CHL")
    bo.send(Server.steps.invite_all(Seen.of([place_of(bo, 2, "CHL").bookmark])))
    expect bo.send(Server.requests.waiting()) fails e and e.kind is :forbidden
  })
}

// List what a lower role may use after `except`, so that a route that's added later is refused too.
const only_for_admins = """
  /_calls/people/* except /_calls/people/list /_calls/people/invite /_calls/people/withdraw
  /_calls/people/set_disabled /_calls/people/set_country
  """

const only_for_the_agency: List<Text> = [
  "/_calls/people/*",
  "/_calls/samples/*",
  "/_calls/requests/*",
  "/_calls/countries/add",
  "/_calls/countries/update",
  "/_calls/survey/update",
]

// This is called for each of two countries, on one server. If the test can't make an export work,
// it prints a line to add here, and a release waits for that.
fn set_up_users(name: Str) -> Customer {
  (admin, code) = (signed_in("admin"), name.upper_ascii())
  (clerk, _) = invited("clerk-{name}", :methodologist)
  add_country(admin, code, "Land of {name}")
  ((user, _), (signed_out, _)) = (invited(name, :recruiter, code), invited("old-{name}"))
  expect signed_out.post("/_calls/sign_out", "").status() == 204
  (leaver, leaver_id) = invited("left-{name}", :recruiter, code)
  (mover, mover_id) = invited("moved-{name}", :recruiter, code)
  unposting = Server.people.set_country(mover_id, Edit.of(some(code), none))

  add_country(admin, "X{code}", "Mistake of {name}")
  admin.send(Server.samples.remove_country(version(admin, "X{code}")))
  admin.send(uploading(code, sample_text(3).replace("Ash", name)))
  admin.send(Server.samples.release(version(admin, code)))
  log_steps(
    user,
    1,
    [:invite, :note, :agree, :take_back, :agree, :withdraw, :invite, :refuse],
    code,
  )
  log_steps(user, 1, [:invite, :refuse], code)
  for request in [Step.ask_second_back, :ask_first_back, :ask_original_back] {
    log_steps(user, 1, [request], code)
    log_steps(admin, 1, [:grant], code)
  }

  log_steps(admin, 3, [:exclude, :restore], code)
  log_steps(user, 3, [:ask_exclusion, :cancel, :correct], code)
  for decision in [Step.decline, :grant] {
    log_steps(user, 3, [:ask_exclusion], code)
    log_steps(admin, 3, [decision], code)
  }

  user.send(Server.steps.invite_all(Seen.of([place_of(user, 2, code).bookmark])))
  log_steps(user, 2, [:ask_exclusion], code)
  Customer {
    people: [user],
    staff: [copy admin, copy clerk],  // They may see every country.
    staff_only: only_for_the_agency,
    refused: [(signed_out, "/_calls/account/me"), (clerk, only_for_admins)],
    leavers: [
      (leaver, admin.new_call(Server.people.set_disabled(leaver_id, true))),
      (mover, admin.new_call(unposting)),
    ],
  }
}
