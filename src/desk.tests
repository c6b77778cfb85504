import test_tabs { css }
import server/scenarios
import ./account { joined }
import ./main { play }
import ./office { asks, open_office }
import ./people { invited }

with scenarios

test "a clerk takes the oldest request, and closes it with a reason" with test_tabs {
  play(() => {
    (ann, bo, (cleo, _)) = (joined("ann"), joined("bo"), invited("cleo", :clerk))
    id = ann.send(Server.requests.ask("State budget", "For 2026"))
    scenarios.wait(1m)
    _ = bo.send(Server.requests.ask("Dog licenses", ""))

    tab = cleo.open_tab("/sign-in")
    expect tab.texts(css("tbody .title")) == ["State budget", "Dog licenses"]
    expect tab.texts(css("td.requester")) == ["ann", "bo"]
    tab.click("State budget")
    expect tab.is_visible("For 2026") and tab.has_text(css("hgroup"), "ann (ann@example.com)")
    tab.click("Close this request")
    tab.type("Reason", "The state keeps that.")
    tab.click("Close request")
    tab.visit("/desk?tray=finished")
    expect tab.texts(css("tbody .title")) == ["State budget"]
    expect ann.open_tab("/requests/{id}").is_visible("The state keeps that.")
  })
}

test "a request can't be closed by a resident, or by a clerk who made it" {
  play(() => {
    (ann, (cleo, _)) = (joined("ann"), invited("cleo", :clerk))
    id = cleo.send(Server.requests.ask("Salaries", ""))
    expect ann.send(Server.desk.close(id, "No.")) fails e and e.kind is :forbidden
    expect cleo.send(Server.desk.close(id, "No.")) fails e and e.message.contains("your own")
  })
}

test "each request is in the tray for its stage, with its fee once it has one" with test_tabs {
  play(() => {
    office = open_office()
    _ = asks("ann")
    office.list(office.estimate_for("bo", [office.contract]).id, [office.emails])
    _ = office.estimate_for("cy", [office.contract])
    office.release(office.order_for("di", [office.invoice]).id, [office.invoice])
    _ = office.order_for("ed", [office.contract, office.invoice])

    tab = office.clerk.open_tab("/desk")
    expect tab.texts(css("[role=tab] .badge")) == ["2", "1", "1", "1", "0"]
    expect tab.texts(css("td.requester")) == ["ann", "bo"]
    tab.click("With requester 1")
    expect tab.texts(css("td.requester")) == ["cy"]
    tab.click("To release 1")
    expect tab.texts(css("tbody td"))[1..] == ["ed", "Mar 1, 2027", "Accepted", "$20.75"]
    tab.click("At the counter 1")
    expect tab.texts(css("tbody td"))[1..] == ["di", "Mar 1, 2027", "Payment due", "$3.25"]
  })
}
