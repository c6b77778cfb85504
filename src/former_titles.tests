// What becomes of a title when its document is given another.
import test_tabs { css }
import server/scenarios { anonymous, kill, start }
import ./main { play }
import ./office { asks, enter, look_up, open_office, public_titles, retitle, titled }
import ./people { invited }
import ./released
import ./worksheets

with scenarios

test "a title that a released document has had is refused, with its present one" {
  play(() => {
    (office, bo) = (open_office(), asks("bo"))
    paving = enter(office.clerk, "Paving contract")
    _ = office.release_to("ann", [paving])
    retitle(office.clerk, paving, "Road contract")
    retitle(office.clerk, paving, "Road contract 2026")
    if each(false, true) {
      kill()
      start([])
    }

    for title in ["PAVING  contract", "Paving contract", "Road contract", "road contract 2026"] {
      expect enter(office.clerk, title) fails e and e.message.contains("“Road contract 2026”")
      expect office.clerk.send(Server.worksheets.add_new(bo.id, titled(title))) fails e
        and e.message.contains("“Road contract 2026”")
      expect retitle(office.clerk, office.invoice, title) fails e
        and e.message.contains("“Road contract 2026”")
    }
  })
}

test "a title that's given up before the first release is free" {
  play(() => {
    office = open_office()
    memo = enter(office.clerk, "Draft memo")
    is_accepted_first = each(false, true)
    if not is_accepted_first { retitle(office.clerk, memo, "Final memo") }
    ann = office.order_for("ann", [memo])
    if is_accepted_first { retitle(office.clerk, memo, "Final memo") }
    office.release(ann.id, [memo])
    expect office.order_for("bo", [enter(office.clerk, "Draft memo")]).order().fee() == 2000
  })
}

test "clerks find a document by a former title, and outsiders aren't shown one" with test_tabs {
  play(() => {
    (office, (dev, _), bo) = (open_office(), invited("dev", :clerk), asks("bo"))
    paving = enter(office.clerk, "Paving contract")
    ann = office.release_to("ann", [paving])
    retitle(office.clerk, paving, "Road contract")
    retitle(office.clerk, paving, "Road contract 2026")
    _ = enter(dev, "Paving contract rider")

    tab = dev.open_tab("/desk/{bo.id}")
    tab.type("Reuse a document from the catalog", "Paving contract")
    expect tab.texts(css("[role=option] .title")) == ["Road contract 2026", "Paving contract rider"]
    tab.click(css("[role=option]:has(.badge)"))
    tab.click("Send estimate")
    bo.accept(1, [paving])
    expect bo.order().fee() == 500
    suggested = dev.send(Server.worksheets.suggest(bo.id, "Paving contract"))
    expect suggested.map(it => copy it.particulars.title) == ["Paving contract rider"]

    tab.visit("/catalog")
    expect tab.texts(css(".former-title"))
      == ["Formerly “Paving contract”", "Formerly “Road contract”"]
    tab.type("Search", "paving")
    expect tab.texts(css("tbody .title")) == ["Paving contract rider", "Road contract 2026"]

    expect public_titles() == ["Road contract 2026"]
    expect not anonymous().post_call(Server.released.list()).contains("Paving")
    expect ann.open_tab().texts(css("tbody .title")) == ["Paving contract"]

    retitle(office.clerk, paving, "Paving contract")
    expect look_up(dev, paving).former_titles == ["Road contract", "Road contract 2026"]
  })
}

test "a former title is shown and suggested once, however many ways it was spelled" {
  play(() => {
    (office, bo) = (open_office(), asks("bo"))
    _ = office.release_to("ann", [office.contract])
    for title in ["CONTRACT", "Lease", "Contract", "Deal", "con tract", "Lease"] {
      retitle(office.clerk, office.contract, title)
    }

    expect look_up(office.clerk, office.contract).former_titles == ["Contract", "Deal"]
    suggesting = Server.worksheets.suggest(bo.id, each("contract", "lease"))
    expect office.clerk.send(suggesting).map(it => copy it.id) == [office.contract]
  })
}

test "the title that takes the most room can be given up too" {
  play(() => {
    office = open_office()
    title = "\u{fdfa}".repeat(200)  // Each of these is 18 characters in a title's key.
    id = enter(office.clerk, title)
    _ = office.release_to("ann", [id])
    retitle(office.clerk, id, "Blessings")
    expect enter(office.clerk, title) fails e and e.message.contains("“Blessings”")
  })
}
