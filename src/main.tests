// Scenes run the real main on a simulated network, disk and clock.
import test_tabs { css, open_tab }
import server/scenarios
import ./testing/accounts { invited, mailed_code, signed_in }  // `invited` is for stet eval.
import ./testing/screens { rates_shown, rows_shown, schools_shown, sign_in_by_form }

// Starts the server and runs a scene. Put any settings that the server needs here, as in "LIMIT=5".
pub fn play(scene: fn()) {
  settings: [Str] = [
    "ADMIN_EMAIL=admin@example.com",
    "ADMIN_PASSWORD=a-password",
    "SMTP={scenarios.mail_relay_address("smtp")}",
    "MAIL_FROM=app@example.com",
    "SITE_URL=https://app.example",
  ]

  scenarios.run(main, settings: settings, scene)
}

test "the example in README.md runs as it's shown" with scenarios, test_tabs {
  play(() => {
    admin = signed_in("admin")
    office = admin.open_tab("/")
    office.click("Add a country")
    office.type("Name", "Norway")
    office.type("Code", "NOR")
    office.click("Add")
    office.add_file("example-sample.csv", "text/csv", admin.get("/example-sample.csv").body)
    office.drop_files(css(".sample-drop"), ["example-sample.csv"])
    for button in ["Release to recruiters", "Release", "People", "Invite someone"] {
      office.click(button)
    }

    office.type("Their name", "Ann")
    office.type("Their email", "ann@example.com")
    office.type("Their country", "Norway")
    since = scenarios.checkpoint()
    office.click("Invite")

    field = open_tab("/reset#{mailed_code("ann", since)}")
    field.type("Password", "a-password")
    for button in ["Set password", "Sign in with it"] { field.click(button) }
    sign_in_by_form(field, "ann", "a-password")
    expect rows_shown(field).size == 12
    for button in ["Brookcrest School", "Log invitation", "Log it", "Log refusal"] {
      field.click(button)
    }

    expect schools_shown(field) == ["Brookcrest School"]
    field.type("Reason", "Not enough staff")
    field.click("Log it")
    expect schools_shown(field) == ["Brookcrest School", "Springdale Community School"]

    agreeing = ["Log invitation", "Log it", "Log agreement", "Log it"]
    for button in agreeing { field.click(button) }
    for link in ["Norway", "Fernhill Secondary School"] { field.click(link) }
    for button in agreeing { field.click(button) }

    office.click("Countries")
    expect rates_shown(office) == ["8.3%", "16.6%"]
    office.click("Weighted")
    expect rates_shown(office) == ["10.9%", "18.1%"]
  })
}
