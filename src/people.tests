import calls { ExportCall }
import tasks
import test_tabs { css }
import server/scenarios { TestClient, anonymous, checkpoint, start, wait }
import ./countries
import ./main { play }
import ./people
import ./reset
import ./roles { Role }
import ./testing/accounts { id_of, invited, mailed_code, signed_in }
import ./testing/actions { log_steps }
import ./testing/readings { place_of }
import ./testing/set_ups { add_country, open_norway }

test "an admin invites someone as a methodologist, demotes them, and disables them"
    with scenarios, test_tabs {
  play(() => {
    (office, since) = (signed_in("admin").open_tab("/account"), checkpoint())
    office.click("People")
    office.click("Invite someone")
    office.type("Their name", "ann")
    office.type("Their email", "ann@example.com")
    office.type("Their role", "methodologist")
    office.click("Invite")
    anonymous().send(Server.reset.set_password(mailed_code("ann", since), "a-password"))

    ann = signed_in("ann")
    expect ann.send(Server.people.list()).size == 2
    office.click("Change ann@example.com")
    office.click("Make recruiter")
    office.click("Change the role")
    expect ann.send(Server.people.list()) fails e and e.kind is :forbidden
    office.click("Change ann@example.com")
    office.click("Disable")
    expect ann.send(Server.people.list()) fails e and e.kind is :signed_out
  })
}

test "a methodologist can't give a role, or change their equals or an admin" with scenarios {
  play(() => {
    ((ann, _), _) = (invited("ann", :methodologist), invited("bo", :methodologist))
    inviting = Server.people.invite("cy", "cy@example.com", :methodologist, none)
    expect ann.send(inviting) fails e and e.kind is :forbidden
    for person in ann.send(Server.people.list()) {
      expect ann.send(Server.people.set_disabled(person.id, true)) fails e and e.kind is :forbidden
    }
  })
}

test "an admin can disable another, even the first, but not themselves" with scenarios {
  play(() => {
    ((ann, ann_id), first) = (invited("ann", :admin), signed_in("admin"))
    ann.send(Server.people.set_disabled(id_of(ann, "admin"), true))
    expect first.send(Server.people.list()) fails e and e.kind is :signed_out
    expect ann.send(Server.people.set_disabled(ann_id, true)) fails e and e.kind is :forbidden
  })
}

fn countries_of(client: TestClient) -> List<Text> {
  client.send(Server.countries.list()).map(country => country.name)
}

test "a methodologist invites a recruiter to one country, and moves them to another"
    with scenarios, test_tabs {
  play(() => {
    (mia, _) = invited("mia", :methodologist)
    add_country(mia, "NOR", "Norway")
    add_country(mia, "CHL", "Chile")
    (office, since) = (mia.open_tab("/people"), checkpoint())
    office.click("Invite someone")
    office.type("Their name", "ann")
    office.type("Their email", "ann@example.com")
    office.type("Their country", "Norway")
    office.click("Invite")
    anonymous().send(Server.reset.set_password(mailed_code("ann", since), "a-password"))
    ann = signed_in("ann")
    expect countries_of(ann) == ["Norway"]

    office.click("Change ann@example.com")
    office.click("Choose a country")
    office.type("Their country", "Chile")
    office.click("Save")
    expect countries_of(ann) == ["Chile"]
    expect office.texts(css("td.country")) == ["All countries", "Chile", "All countries"]
  })
}

test "a recruiter can't choose their own country, and loses it on joining the agency"
    with scenarios {
  play(() => {
    admin = signed_in("admin")
    add_country(admin, "NOR", "Norway")
    (ann, id) = invited("ann")
    to_norway = Server.people.set_country(id, Edit.of(none, some("NOR")))
    expect ann.send(to_norway) fails e and e.kind is :forbidden
    expect admin.send(Server.people.set_country(id, Edit.of(none, some("PER")))) fails e
      and e.message == "That country has been removed."
    _ = admin.send(to_norway)

    admin.send(Server.people.set_role(id, :methodologist))
    expect admin.send(to_norway) fails e and e.message == "Only a recruiter has a country."
    admin.send(Server.people.set_role(id, :recruiter))
    expect countries_of(ann).is_empty()
  })
}

test "a name can be mended or withdrawn until its owner accepts, and then stays in the history"
    with scenarios {
  play(() => {
    (admin, ann) = open_norway(1)
    log_steps(ann, 1, [:invite])
    ann_id = id_of(admin, "ann")
    renaming = Server.people.invite("Amy", "ann@example.com", :recruiter, "NOR")
    expect admin.send(renaming) fails _
    admin.send(Server.people.set_disabled(ann_id, true))
    expect admin.send(renaming) fails _
    expect admin.send(Server.people.withdraw(ann_id)) fails _
    expect place_of(admin, 1).history.map(entry => entry.author) == ["ann"]

    for name in ["Boo", "Bo"] {
      admin.send(Server.people.invite(name, "bo@example.com", :recruiter, none))
    }

    expect names_listed(admin) == ["Admin", "Bo", "ann"]
    admin.send(Server.people.withdraw(id_of(admin, "bo")))
    expect names_listed(admin) == ["Admin", "ann"]
  })
}

fn names_listed(staff: TestClient) -> List<Text> {
  staff.send(Server.people.list()).map(person => person.name).sorted()
}

fn inviting_as(name: Str, mailbox: Str) -> ExportCall<()> {
  Server.people.invite(name, "{mailbox}@example.com", :recruiter, none)
}

test "nobody is invited under a name that an active or a disabled account has" with scenarios {
  play(() => {
    ((admin, _), since) = (open_norway(1), checkpoint())
    admin.send(Server.people.invite("Ann Lee", "lee@example.com", :recruiter, "NOR"))
    anonymous().send(Server.reset.set_password(mailed_code("lee", since), "a-password"))
    if each(false, true) {
      admin.send(Server.people.set_disabled(id_of(admin, "lee"), true))
    }

    for role in Role.all {
      for country in [some("NOR"), none] {
        expect admin.send(
          Server.people.invite("ann  LEE", "other@example.com", role, country)
        ) fails e and e.field == "name"
      }
    }

    wait(1m)
    expect since.outgoing_calls("MAIL other@example.com").is_empty()
    admin.send(inviting_as("Ann Lee (Chile)", "other"))
    expect names_listed(admin) == ["Admin", "Ann Lee", "Ann Lee (Chile)", "ann"]
  })
}

test "an invitation holds its name until it's withdrawn" with scenarios {
  play(() => {
    admin = signed_in("admin")
    for _ in 0..2 { admin.send(inviting_as("Bo", "bo")) }
    expect admin.send(inviting_as("Bo", "other")) fails e and e.field == "name"
    admin.send(Server.people.withdraw(id_of(admin, "bo")))
    admin.send(inviting_as("Bo", "other"))
    expect names_listed(admin) == ["Admin", "Bo"]
  })
}

test "of two people who are invited under one name at once, exactly one gets it" with scenarios {
  play(() => {
    team = [signed_in("admin"), invited("mia", :methodologist).0]
    requests = [inviting_as("Bo", "bo"), inviting_as("BO", "other")]
    simulate(only: [], () => {
      replies = tasks.map_index(team.size, i => team[i].post_call(requests[i]))
      expect replies.count(reply => reply.status() == 200) == 1
      expect names_listed(team[0]).size == 3
    })
  })
}

test "a new admin from ADMIN_EMAIL gets the first free name" with scenarios {
  play(() => {
    signed_in("admin").send(inviting_as("admin 3", "bo"))
    for mailbox in ["second", "third", "third"] { start(["ADMIN_EMAIL={mailbox}@example.com"]) }
    expect signed_in("second").send(Server.account.me()).name == "Admin 2"
    expect names_listed(signed_in("third")) == ["Admin", "Admin 2", "Admin 4", "admin 3"]
  })
}

test "someone keeps a name that an earlier release gave out twice, but can't take another's" {
  var db = State {}
  for (id, name) in [("1", "Ann"), ("2", "Ann"), ("3", "Bo")] { db.names.put(id, name) }
  expect account.may_have_name(db, "2", "Ann") and account.may_have_name(db, "3", "BO")
  expect not account.may_have_name(db, each("3", "4"), "Ann")
}

test "the form for an invitation says that a name is taken, and keeps what was typed"
    with scenarios, test_tabs {
  play(() => {
    office = signed_in("admin").open_tab("/people")
    office.click("Invite someone")
    office.type("Their name", "admin")
    office.type("Their email", "ann@example.com")
    office.click("Invite")
    expect office.has_text(css("dialog"), "Another account has that name.")
    office.type("Their name", "Ann")
    office.click("Invite")
    expect names_listed(signed_in("admin")) == ["Admin", "Ann"]
  })
}
