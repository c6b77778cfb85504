import test_tabs { BrowserTab, css, in_row, open_blank_tab }
import server/scenarios
import ./account { joined }
import ./catalog { Particulars }
import ./main { play }
import ./office { asks, correct, open_office }
import ./people { invited }

with scenarios

test "a clerk takes the oldest request, and closes it with a reason" with test_tabs {
  play(() => {
    (ann, bo, (cleo, _)) = (joined("ann"), joined("bo"), invited("cleo", :clerk))
    id = ann.send(Server.requests.ask("State budget", "For 2026"))
    scenarios.wait(1m)
    _ = bo.send(Server.requests.ask("Dog licenses", ""))

    tab = cleo.open_tab("/sign-in")
    expect tab.texts(css("tbody .title")) == ["State budget", "Dog licenses"]
    expect tab.texts(css("td.requester")) == ["ann", "bo"]
    tab.click("State budget")
    expect tab.is_visible("For 2026") and tab.has_text(css("hgroup"), "ann (ann@example.com)")
    tab.click("Close this request")
    tab.type("Reason", "The state keeps that.")
    tab.click("Close request")
    tab.visit("/desk?tray=finished")
    expect tab.texts(css("tbody .title")) == ["State budget"]
    expect ann.open_tab("/requests/{id}").is_visible("The state keeps that.")
  })
}

test "a request can't be closed by a resident, or by a clerk who made it" {
  play(() => {
    (ann, (cleo, _)) = (joined("ann"), invited("cleo", :clerk))
    id = cleo.send(Server.requests.ask("Salaries", ""))
    expect ann.send(Server.desk.close(id, "No.")) fails e and e.kind is :forbidden
    expect cleo.send(Server.desk.close(id, "No.")) fails e and e.message.contains("your own")
  })
}

test "each request is in the tray for its stage, with its fee once it has one" with test_tabs {
  play(() => {
    office = open_office()
    _ = asks("ann")
    office.list(office.estimate_for("bo", [office.contract]).id, [office.letters])
    _ = office.estimate_for("cy", [office.contract])
    office.release(office.order_for("di", [office.invoice]).id, [office.invoice])
    _ = office.order_for("ed", [office.contract, office.invoice])

    tab = office.clerk.open_tab("/desk")
    expect tab.texts(css("[role=tab] .badge")) == ["2", "1", "1", "1", "0"]
    expect tab.texts(css("td.requester")) == ["ann", "bo"]
    tab.click("With requester 1")
    expect tab.texts(css("td.requester")) == ["cy"]
    tab.click("To release 1")
    expect tab.texts(css("tbody td"))[1..]
      == ["ed", "Mar 1, 2027", "Accepted", "$20.75", "$20.75 due"]
    tab.click("At the counter 1")
    expect tab.texts(css("tbody td"))[1..]
      == ["di", "Mar 1, 2027", "Payment due", "$3.25", "$3.25 due"]
  })
}

test "the trays and My requests show what's due or overpaid" with test_tabs {
  play(() => {
    office = open_office()
    (ann, bo) = (
      office.order_for("ann", [office.contract, office.emails]),
      office.order_for("bo", [office.contract]),
    )
    office.pay(ann, 10.00)
    office.pay(bo, 12.00)
    office.withhold(bo, office.contract)
    (cy, di) =
      (office.release_to("cy", [office.invoice]), office.release_to("di", [office.invoice]))
    office.pay(cy, 3.25)
    office.pay(di, 0.75)
    office.collect(di)

    tab = office.clerk.open_tab("/desk?tray=with_requester")
    deposit = "$158.00 due, $100.00 of it as a deposit"
    expect tab.texts(css("tbody td"))[1..]
      == ["ann", "Mar 1, 2027", "Deposit due", "$168.00", deposit]
    tab.click("At the counter 2")
    expect tab.texts(css("tbody td:nth-child(n+4)"))
      == ["Refund due", "$0.00", "$12.00 overpaid", "Ready to collect", "$3.25", ""]
    tab.click("Finished 1")
    expect tab.texts(css("tbody td"))[1..] == ["di", "Mar 1, 2027", "Complete", "$0.75"]

    expect [ann, bo, cy].map(
      it => it.client.open_tab("/requests").texts(css(".unsettled")).join("")
    ) == [deposit, "$12.00 overpaid", ""]
  })
}

test "a tray sorts by balance, from what's overpaid up to what's due" with test_tabs {
  play(() => {
    office = open_office()
    _ = office.release_to("ann", [office.contract, office.emails])
    [bo, cy, _] = ["bo", "cy", "di"].map(name => office.release_to(name, [office.contract]))
      else panic("there are three")
    office.pay(bo, 5.00)
    office.count(bo, office.contract, 12)
    office.pay(cy, 5.00)

    tab = office.clerk.open_tab("/desk?tray=at_counter")
    tab.click("Balance")
    expect tab.texts(css("td.requester")) == ["bo", "cy", "di", "ann"]
    expect tab.texts(css("tbody td:last-child"))
      == ["$2.00 overpaid", "", "$5.00 due", "$58.00 due"]
  })
}

test "a tray's search finds the fee and the balance as they're shown" with test_tabs {
  play(() => {
    office = open_office()
    _ = office.release_to("ann", [office.contract, office.emails])
    bo = office.order_for("bo", [office.contract])
    office.pay(bo, 5.00)
    office.release(bo.id, [office.contract])
    office.count(bo, office.contract, 12)

    tab = office.clerk.open_tab("/desk?tray=at_counter")
    for typed in ["168.00", "$168", "58.00"] { expect found_by(tab, typed) == ["ann"] }
    for typed in ["$3.00", "2.00 overpaid"] { expect found_by(tab, typed) == ["bo"] }
    for typed in ["16800", "5800"] { expect found_by(tab, typed) == [] }

    // As text, "$168.00" would come before "$3.00".
    expect found_by(tab, "") == ["ann", "bo"]
    tab.click("Fee")
    expect tab.texts(css("td.requester")) == ["bo", "ann"]
  })
}

fn found_by(tab: BrowserTab, typed: Str) -> List<Text> {
  tab.type("Search", typed)
  tab.texts(css("td.requester"))
}

test "in every tray, each thing that a row shows finds it, and no hidden figure does"
    with test_tabs {
  set_time_limit(5m)
  play(() => {
    office = open_office()
    correct(office.clerk, office.invoice, it => Particulars { ..it, pages: 9_001 })
    _ = asks("ann")
    office.list(office.estimate_for("bo", [office.contract]).id, [office.emails])
    _ = office.estimate_for("cy", [office.contract])
    (di, ed) = (office.order_for("di", [office.emails]), office.order_for("ed", [office.invoice]))
    office.pay(di, 10.01)
    (flo, gus) =
      (office.release_to("flo", [office.contract]), office.release_to("gus", [office.contract]))
    office.pay(flo, 20.00)
    office.count(flo, office.contract, 7)
    office.pay(gus, 5.00)
    office.collect(gus)
    cents = [di, ed, flo, gus].map(it => it.order()).flat_map(order => {
      [order.fee(), order.due(), order.overpaid(), order.deposit_due()].filter(it => it > 0)
    })

    _ = office.clerk.open_tab("/fees", browser: "counter")
    tab = open_blank_tab("counter")
    tab.set_language(each("en-US", "de-DE"))
    for tray in Tray.all {
      tab.visit("/desk?tray={tray.name}")
      names = tab.texts(css("td.requester"))
      expect not names.is_empty()
      rows = names.map(name => tab.texts(in_row(name, css("td"))))
      for i, cells in rows {
        for cell in cells { expect found_by(tab, cell).has(names[i]) }
      }

      for figure in cents { expect found_by(tab, "{figure}") == [] }
    }
  })
}
