// Another spelling of a title makes no new document. titles.tests says which spellings are the
// same.
import test_tabs { css }
import server/scenarios
import ./account { signed_in }
import ./catalog { Particulars }
import ./main { play }
import ./office {
  asks, contract, correct, enter, letters, look_up, open_office, play_saved_desk, retitle, titled,
}
import ./people { invited }
import ./worksheets

with scenarios

test "a title can't be entered twice, however it's spaced or capitalized" {
  play(() => {
    (cleo, _) = invited("cleo", :clerk)
    _ = cleo.send(Server.catalog.add(contract))
    twin = Particulars { ..letters, title: " CONTRACT " }
    expect cleo.send(Server.catalog.add(twin)) fails e and e.message.contains("already has")

    id = cleo.send(Server.catalog.add(letters))
    expect retitle(cleo, id, twin.title) fails e and e.message.contains("already has")
  })
}

test "a released document isn't entered as new by spacing its words differently" {
  play(() => {
    (office, bo) = (open_office(), asks("bo"))
    paving = enter(office.clerk, "Paving contract")
    _ = office.release_to("ann", [paving])
    for gap in ["  ", "\u{a0}", "\t", " \u{200b}", ""] {
      twin = Particulars { ..contract, title: "Paving{gap}contract" }
      expect office.clerk.send(Server.catalog.add(twin)) fails e
        and e.message.contains("already has")
      expect office.clerk.send(Server.worksheets.add_new(bo.id, twin)) fails e
        and e.message.contains("already has")
      expect retitle(office.clerk, office.letters, twin.title) fails e
        and e.message.contains("already has")
    }
  })
}

test "a released document isn't entered as new with a curly apostrophe or a longer dash" {
  play(() => {
    (office, bo) = (open_office(), asks("bo"))
    id = enter(office.clerk, "Mayor's diary 2026-27")
    _ = office.release_to("ann", [id])
    twin = Particulars { ..contract, title: each("Mayor’s diary 2026-27", "Mayor's diary 2026–27") }
    expect office.clerk.send(Server.worksheets.add_new(bo.id, twin)) fails e
      and e.message.contains("already has")
  })
}

const titles: List<Text> = [
  "Permit for 12 1/2 Elm Street",
  "Emails -- March 2026",
  "Mayor's calendar",
]

// Each has the position of its title.
const spellings: List<(Int, Text)> = [
  (0, "Permit for 12 ½ Elm Street"), (0, "Permit for 12½ Elm Street"),
  (1, "Emails — March 2026"), (1, "Emails - March 2026"),
  (2, "Mayor´s calendar"), (2, "Mayor`s calendar"),
]

test "a fraction sign, a run of dashes or an accent for an apostrophe makes no new document"
    with test_tabs {
  play(() => {
    (office, bo) = (open_office(), asks("bo"))
    ids = titles.map(title => enter(office.clerk, title))
    _ = office.release_to("ann", ids)
    if each(false, true) {
      for i, id in ids { retitle(office.clerk, id, "File {i}") }
    }

    desk = office.clerk.open_tab("/desk/{bo.id}")
    for (position, spelling) in spellings {
      expect enter(office.clerk, spelling) fails e and e.message.contains("already has")
      expect office.clerk.send(Server.worksheets.add_new(bo.id, titled(spelling))) fails e
        and e.message.contains("already has")

      title = look_up(office.clerk, ids[position]).particulars.title
      desk.type("Reuse a document from the catalog", spelling)
      expect desk.texts(css("[role=option] .title")) == [title]
      desk.click(css("[role=option]"))
      expect desk.texts(css(".fee output")) == ["$5.00"]
      desk.click("Remove {title}")
    }

    for title in ["Permit for 121/2 Elm Street", "Permit for 12¼ Elm Street", "Mayors calendar"] {
      _ = enter(office.clerk, title)
    }
  })
}

// This desk took "--" and "—" to differ. Cleo, a clerk, released "Lot 3/4 survey" to Ann.
const two_spellings_desk = embed "../test/two_spellings_desk/"

test "a desk that has two spellings of a title keeps both, and takes no more" {
  play_saved_desk(two_spellings_desk, () => {
    cleo = signed_in("cleo")
    saved = cleo.send(Server.catalog.list())[3..]
    expect saved.map(it => (Text(it.particulars.title), it.is_released))
      == [("Lot 3/4 survey", true), ("Memo -- May", false), ("Memo — May", false)]
    for document in saved {
      correct(cleo, document.id, it => Particulars { ..it, pages: 21 })
      expect look_up(cleo, document.id).particulars
        == Particulars { ..document.particulars, pages: 21 }
    }

    for title in ["Lot ¾ survey", "Memo --- May"] {
      expect enter(cleo, title) fails e and e.message.contains("already has")
    }
  })
}
