import tasks
import test_tabs { css }
import server/scenarios { TestClient }
import ./main { play }
import ./testing/accounts { invited, signed_in }
import ./testing/set_ups { add_country, open_country, uploading, version }
import ./testing/values { sample_text }

with scenarios

fn place_numbers(agency: TestClient, code: Str) -> List<Int> {
  agency.send(Server.samples.list(code)).map(row => row.number)
}

test "an upload replaces the whole draft, and a bad one leaves it alone" {
  play(() => {
    admin = signed_in("admin")
    open_country(admin, "NO", "Nowhere", sample_text(1))
    add_country(admin, "NOR", "Norway")
    admin.send(uploading("NOR", sample_text(3)))
    admin.send(uploading("NOR", sample_text(2)))
    expect admin.send(uploading("NOR", sample_text(4).replace("Ash ", ","))) fails _
    expect admin.send(uploading("NOR", sample_text(10).replace(",0,", ",9,"))) fails e
      and e.message.lines().size == 10
      and e.message.ends_with("…and 2 more.")
    expect place_numbers(admin, "NOR") == [1, 2] and place_numbers(admin, "NO") == [1]
  })
}

test "a sample whose weights are under another heading is refused, and the draft is kept" {
  play(() => {
    admin = signed_in("admin")
    add_country(admin, "NOR", "Norway")
    admin.send(uploading("NOR", sample_text(2)))
    heading = each("weights", "School_Weight")
    expect admin.send(uploading("NOR", sample_text(3).replace("weight", heading))) fails e
      and e.message.contains("“{heading}”")
    expect admin.send(Server.samples.list("NOR")).map(row => "{row.weight}") == ["1.0000", "2.0000"]
  })
}

test "the question before a release says so if every place weighs 1" with test_tabs {
  play(() => {
    admin = signed_in("admin")
    add_country(admin, "NOR", "Norway")
    (heading, urban, rural, is_warned) = each(
      ("wgt", 10, 20, true),
      ("weight", 1, 1, true),
      ("weight", 10, 20, false),
      ("weight", 1, 20, false),
    )

    text = sample_text(2).replace("Urban,1", "Urban,{urban}").replace("Rural,2", "Rural,{rural}")
    admin.send(uploading("NOR", text.replace("weight", heading)))
    tab = admin.open_tab("/countries/NOR/sample")
    tab.click("Release to recruiters")
    expect tab.has_text(css("dialog"), "Release 2 places in Norway?")
    expect tab.has_text(css("dialog"), "Every place weighs 1") == is_warned
  })
}

test "only the draft that was checked is released, and then it can't be replaced or removed" {
  play(() => {
    admin = signed_in("admin")
    add_country(admin, "NOR", "Norway")
    expect admin.send(Server.samples.release(version(admin, "NOR"))) fails e
      and e.message == "Upload a sample first."
    admin.send(uploading("NOR", sample_text(3)))
    checked = version(admin, "NOR")
    admin.send(uploading("NOR", sample_text(2)))
    expect admin.send(Server.samples.release(checked)) fails e and e.message == replaced
    admin.send(Server.samples.release(version(admin, "NOR")))

    for call in [
      uploading("NOR", sample_text(3)),
      Server.samples.remove_country(version(admin, "NOR")),
    ] {
      expect admin.send(call) fails e
        and e.message == "Norway's sample has been released, so it can't be changed."
    }
  })
}

test "if a draft is replaced while it's being released, recruiters get the one that was checked, or none" {
  play(() => {
    (admin, (mia, _)) = (signed_in("admin"), invited("mia", :methodologist))
    add_country(admin, "NOR", "Norway")
    admin.send(uploading("NOR", sample_text(1)))
    requests = [Server.samples.release(version(admin, "NOR")), uploading("NOR", sample_text(2))]
    team = [copy admin, mia]
    simulate(only: [], () => {
      were_saved = tasks.map_index(team.size, i => team[i].post_call(requests[i]).status() == 200)
      is_released = version(admin, "NOR").value.sample is :released
      expect were_saved == [is_released, not is_released]
      expect place_numbers(admin, "NOR").size == if is_released { 1 } else { 2 }
    })
  })
}

test "a recruiter can't list, upload, release or remove even their own country's sample" {
  play(() => {
    admin = signed_in("admin")
    add_country(admin, "NOR", "Norway")
    admin.send(uploading("NOR", sample_text(1)))
    ((ann, _), seen) = (invited("ann", :recruiter, "NOR"), version(admin, "NOR"))
    expect ann.send(Server.samples.list("NOR")) fails e and e.kind is :forbidden
    expect ann.send(uploading("NOR", sample_text(2))) fails e and e.kind is :forbidden
    expect ann.send(Server.samples.release(seen)) fails e and e.kind is :forbidden
    expect ann.send(Server.samples.remove_country(seen)) fails e and e.kind is :forbidden
  })
}

test "a removed country leaves no places or recruiters to the next one with its code" {
  play(() => {
    admin = signed_in("admin")
    add_country(admin, "NOR", "Norway")
    admin.send(uploading("NOR", sample_text(1)))
    (ann, _) = invited("ann", :recruiter, "NOR")
    admin.send(Server.samples.remove_country(version(admin, "NOR")))
    add_country(admin, "NOR", "Normandy")
    expect place_numbers(admin, "NOR").is_empty()
    expect ann.send(Server.countries.list()).is_empty()
  })
}

test "a methodologist mends a file, checks its schools and releases it" with test_tabs {
  play(() => {
    admin = signed_in("admin")
    add_country(admin, "NOR", "Norway")
    tab = admin.open_tab("/countries/NOR/sample")
    tab.add_file("bad.csv", "text/csv", sample_text(2).replace("Cedar-2", "Ash-1"))
    tab.drop_files(css(".sample-drop"), ["bad.csv"])
    expect tab.has_text(css(".alert"), "Line 7: school Ash-1 is already on line 2.")
    expect not tab.is_visible("Release to recruiters")

    tab.add_file("good.csv", "text/csv", sample_text(2).replace("Rural,2", "Rural,12.5"))
    tab.drop_files(css(".sample-drop"), ["good.csv"])
    expect tab.texts(css("tbody .two-lines span"))
      == ["Ash 1", "Birch 1", "Cedar 1", "Ash 2", "Birch 2", "Cedar 2"]
    expect tab.texts(css("tbody td:last-child")) == ["1", "12.5"]
    tab.click("Release to recruiters")
    expect tab.is_visible("Release 2 places in Norway?")
    tab.click("Release")
    expect tab.is_visible("Recruiting") and not tab.is_visible("Replace the draft")
  })
}

test "a country that was added by mistake is removed" with test_tabs {
  play(() => {
    admin = signed_in("admin")
    add_country(admin, "NOR", "Norway")
    tab = admin.open_tab("/countries/NOR/sample")
    tab.click("Remove this country")
    tab.click("Remove")
    expect tab.address() == "/" and admin.send(Server.countries.list()).is_empty()
  })
}

test "the example that the page offers is a valid sample" {
  play(() => {
    example = signed_in("admin").get("/example-sample.csv")
    expect sample_file.read(example.body).size == 12
  })
}
