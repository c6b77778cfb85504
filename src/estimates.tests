import calls { Seen }
import test_tabs { css }
import server/scenarios
import ../share/pricing { Rates }
import ./account { signed_in }
import ./catalog { Particulars }
import ./main { play }
import ./office {
  Asker, Office, asks, contract, correct, open_office, set_deposit_limit, set_rates,
}
import ./worksheets

with scenarios

test "a clerk sends an estimate, and the fee follows the requester's ticks" with test_tabs {
  play(() => {
    (office, ann) = (open_office(), asks("ann"))
    office.list(ann.id, [office.contract, office.letters, office.invoice])
    expect ann.stage() is :searching
    desk = office.clerk.open_tab("/desk/{ann.id}")
    expect desk.texts(css(".fee output")) == ["$47.50"]
    desk.click("Send estimate")

    tab = ann.open_tab()
    expect tab.texts(css("td.copying")) == ["$5.00", "$1.75", "$0.75"]
    expect tab.texts(css("td.review")) == ["$15.00", "$22.50", "$2.50"]
    expect tab.texts(css("td.price")) == ["$20.00", "$24.25", "$3.25"]
    tab.click("Letters")
    expect tab.texts(css(".fee output")) == ["$23.25"]
    expect tab.texts(css(".fee-card dd")) == ["$5.75", "$17.50"]
    expect tab.texts(css("dt small")) == ["23 pages at $0.25", "35 minutes at $30.00 an hour"]
    expect tab.is_visible("You've trimmed $24.25.")
    tab.resize(390, 800)
    tab.reload()
    tab.visit("/requests/{ann.id}")
    expect tab.texts(css(".running-fee strong")) == ["$23.25"]
    tab.click("Tick all")
    expect tab.texts(css(".fee output")) == ["$47.50"]
  })
}

test "an estimate isn't sent empty, twice, or with a document that its sender hasn't seen" {
  play(() => {
    (office, ann) = (open_office(), asks("ann"))
    expect office.send(ann.id) fails e and e.message == "List at least one document first."

    office.list(ann.id, [office.contract])
    seen = Seen.of(office.clerk.send(Server.worksheets.open(ann.id)).proposal)
    office.list(ann.id, [office.letters])
    expect office.clerk.send(Server.worksheets.send(ann.id, seen)) fails e
      and e.code == "changed_elsewhere"

    office.send(ann.id)
    expect office.send(ann.id) fails e and e.message == "This estimate has already been sent."
  })
}

test "adding or removing a document takes the estimate back, and the next has a new version" {
  play(() => {
    office = open_office()
    ann = office.estimate_for("ann", [office.contract])
    office.list(ann.id, [office.letters])
    expect ann.stage() is :revising
    office.send(ann.id)
    office.clerk.send(Server.worksheets.remove(ann.id, office.contract))
    expect ann.stage() is :revising
    office.send(ann.id)
    expect ann.stage() is :offered(third)
      and third.version == 3
      and third.document_ids() == [office.letters]
  })
}

test "a correction takes back just the estimates that list the document" {
  play(() => {
    office = open_office()
    ann = office.estimate_for("ann", [office.contract])
    bo = office.estimate_for("bo", [office.letters, office.contract])
    cy = office.estimate_for("cy", [office.letters])
    corrected = each(
      Particulars { ..contract, pages: 21 },
      Particulars { ..contract, review_minutes: 1 },
      Particulars { ..contract, title: "Lease" },
    )
    correct(office.clerk, office.contract, _ => corrected)
    expect ann.stage() is :revising and bo.stage() is :revising and cy.stage() is :offered(_)
  })
}

test "a new note, department or rate leaves a sent estimate as it was" {
  play(() => {
    office = open_office()
    ann = office.estimate_for("ann", [office.contract])
    sent = ann.stage()
    correct(office.clerk, office.contract, it => Particulars {
      ..it,
      note: "Box 15",
      department: :parks,
    })

    higher = Rates { per_page: 1.00, per_hour: 90.00 }
    set_rates(signed_in("admin"), higher)
    expect ann.stage() == sent
    expect office.estimate_for("bo", [office.contract]).stage() is :offered(later)
      and later.rates == higher
  })
}

test "an estimate doesn't expire, and keeps the rates and the limit that it was sent with" {
  play(() => {
    (office, admin) = (open_office(), signed_in("admin"))
    both = [office.contract, office.emails]
    sent = office.estimate_for("ann", both)
    set_rates(admin, Rates { per_page: 0.40, per_hour: 60.00 })
    set_deposit_limit(admin, 500.00)
    scenarios.wait(24h * 400)

    ann = Asker { ..sent, client: signed_in("ann") }
    ann.accept(1, both)
    expect (ann.order().fee(), ann.order().deposit()) == (16800, 11000)
  })
}

test "a clerk's correction takes back their own estimate, which another clerk has to send again" {
  play(() => {
    office = open_office()
    colleague = Office { ..office, clerk: signed_in("admin") }
    cleo = colleague.estimate_as(office.clerk, [office.contract])
    correct(office.clerk, office.contract, it => Particulars { ..it, review_minutes: 0 })
    expect cleo.stage() is :revising
    expect office.send(cleo.id) fails e and e.message.contains("your own")
  })
}
