import calls { Seen }
import test_tabs { css }
import server/scenarios { wait }
import ./main { play }
import ./testing/accounts { invited, signed_in }
import ./testing/actions { log_steps }
import ./testing/readings { stages }
import ./testing/screens { rows_shown }
import ./testing/set_ups { add_country, busy_norway, open_norway, uploading }
import ./testing/values { sample_text }

with scenarios

test "a recruiter lands in their book, which lists the school whose turn it is" with test_tabs {
  play(() => {
    tab = busy_norway().1.open_tab("/")
    expect tab.address() == "/countries/NOR"
    expect rows_shown(tab)
      == ["Ash 1", "Ash 2", "Birch 3", "Cedar 4", "Cedar 5", "Birch 6", "Ash 7", "Ash 8"]
    expect tab.texts(css("tbody .badge"))[3..]
      == ["Taking part", "No school left", "To invite", "Awaiting answer", "Ineligible"]
    expect tab.attribute(css("tbody tr:has(a[href$='/6']) .chain"), "aria-label")
      == "Original school: Refused. First substitute: Not invited yet. Second substitute: Sealed"
    expect not tab.received_text().contains("Cedar 6") and not tab.is_visible("Sample")
  })
}

test "the tiles count the places at each stage, and narrow the list" with test_tabs {
  play(() => {
    tab = busy_norway().1.open_tab("/countries/NOR")
    expect tab.texts(css(".tile b")) == ["1", "0", "1", "4", "1", "1"]
    tab.click("Taking part 4")
    expect rows_shown(tab) == ["Ash 1", "Ash 2", "Birch 3", "Cedar 4"]
    tab.click("Taking part 4")
    expect rows_shown(tab).size == 8
  })
}

test "a search finds a place by a school that dropped out, and lasts through a visit there"
    with test_tabs {
  play(() => {
    tab = busy_norway().1.open_tab("/countries/NOR")
    tab.type("Search", "Birch 4")
    wait(2s)
    expect tab.texts(css("tbody small")) == ["Cedar-4 · Cedarton · in place of Ash 4 and Birch 4"]
    tab.click("Cedar 4")
    tab.click("Norway")
    expect rows_shown(tab) == ["Cedar 4"]
  })
}

test "an invitation needs chasing after ten quiet days, until a note is added" {
  play(() => {
    (_, ann) = open_norway(1)
    log_steps(ann, 1, [:invite])
    wait(239h)
    expect ann.send(Server.book.rows("NOR"))[0].stage is :awaiting
    wait(1h)
    expect ann.send(Server.book.rows("NOR"))[0].stage is :to_chase
    log_steps(ann, 1, [:note])
    expect ann.send(Server.book.rows("NOR"))[0].stage is :awaiting
  })
}

test "a recruiter is told why their book is empty" with test_tabs {
  play(() => {
    admin = signed_in("admin")
    add_country(admin, "NOR", "Norway")
    admin.send(uploading("NOR", sample_text(1)))
    (ann, _) = invited("ann", :recruiter, "NOR")
    expect ann.send(Server.book.rows("NOR")).is_empty()
    expect ann.open_tab("/").has_text(css(".empty"), "once the agency has released the sample")

    tab = invited("bo").0.open_tab("/")
    expect tab.has_text(css(".empty"), "hasn't given you a country")
    tab.visit("/countries/NOR")
    expect tab.is_visible("That country isn't in your book.")
  })
}

test "a recruiter ticks every row, and logs invitations for those that need one" with test_tabs {
  play(() => {
    (admin, ann) = open_norway(4)
    log_steps(ann, 1, [:invite, :agree])
    log_steps(ann, 2, [:invite, :refuse])
    expect admin.open_tab("/countries/NOR").count(css("table input")) == 0
    tab = ann.open_tab("/countries/NOR")
    tab.click(css("thead input"))
    tab.click("Log 3 invitations")
    tab.click("Log them")
    expect tab.is_visible("Logged 3 invitations.")
    expect stages(ann) == [:taking_part, :awaiting, :awaiting, :awaiting]
  })
}

test "no invitation in a batch is logged if a colleague has moved one place on" with test_tabs {
  play(() => {
    (_, ann) = open_norway(2)
    tab = ann.open_tab("/countries/NOR")
    tab.click(css("thead input"))
    log_steps(invited("bo", :recruiter, "NOR").0, 2, [:invite, :refuse])
    wait(15s)
    tab.click("Log 2 invitations")
    tab.click("Log them")
    expect tab.has_text(css("body"), "so none was saved")
      and not tab.is_visible("Log 2 invitations")
    expect stages(ann) == [:to_invite, :to_invite]
  })
}

test "a batch is refused whole if it repeats a place, or comes from anyone but its recruiters" {
  play(() => {
    (admin, ann) = open_norway(2)
    bookmarks = ann.send(Server.book.rows("NOR")).map(row => row.bookmark)
    expect ann.send(Server.steps.invite_all(Seen.of(bookmarks + bookmarks))) fails e
      and e.message == "Place 1 is in that batch twice."
    batch = Server.steps.invite_all(Seen.of(bookmarks))
    expect admin.send(batch) fails e and e.kind is :forbidden
    expect invited("bo").0.send(batch) fails e and e.kind is :not_found
    expect stages(ann) == [:to_invite, :to_invite]
  })
}

test "a batch is refused whole if a request waits at one of its places" with test_tabs {
  play(() => {
    (_, ann) = open_norway(2)
    log_steps(ann, 2, [:ask_exclusion])
    bookmarks = ann.send(Server.book.rows("NOR")).map(row => row.bookmark)
    expect ann.send(Server.steps.invite_all(Seen.of(bookmarks))) fails e
      and e.message.contains("with the agency")
    expect stages(ann) == [:to_invite, :with_agency]
    tab = ann.open_tab("/countries/NOR")
    tab.click("With the agency 1")
    expect rows_shown(tab) == ["Ash 2"]
  })
}
