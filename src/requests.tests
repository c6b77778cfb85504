import test_tabs { css, open_tab }
import server/scenarios { anonymous, kill, start, wait }
import ./account { join_by_form, joined }
import ./main { play }

with scenarios

test "a visitor joins, asks twice, and sees the newer request first" with test_tabs {
  play(() => {
    tab = open_tab("/sign-in")
    join_by_form(tab, "ann")
    expect tab.is_visible("You haven't asked for anything yet")
    for subject in ["Paving bids", "Dog licenses"] {
      tab.visit("/ask")
      tab.type("What records do you need?", subject)
      tab.click("Send request")
    }

    tab.visit("/requests")
    expect tab.texts(css(".requests h2")) == ["Dog licenses", "Paving bids"]
  })
}

test "a request needs a subject, and someone who is signed in" with test_tabs {
  play(() => {
    tab = joined("ann").open_tab("/ask")
    tab.type("What records do you need?", " ")
    tab.click("Send request")
    expect tab.is_visible("Say what you need, in up to 200 characters.")
    expect anonymous().send(Server.requests.ask("Bids", "")) fails e and e.kind is :signed_out
  })
}

test "a request is withdrawn once, and only by whoever asked" with test_tabs {
  play(() => {
    (ann, bo) = (joined("ann"), joined("bo"))
    id = ann.send(Server.requests.ask("Paving bids", ""))
    expect bo.send(Server.requests.withdraw(id)) fails e and e.kind is :not_found
    expect bo.open_tab("/requests/{id}").is_visible("We can't find that request.")

    tab = ann.open_tab("/requests/{id}")
    tab.click("Withdraw request")
    tab.click("Withdraw")
    expect tab.texts(css(".history span")) == ["Request received", "Request withdrawn"]
    expect not tab.is_visible("Withdraw request")
    expect ann.send(Server.requests.withdraw(id)) fails e
      and e.message == "This request has been withdrawn."
  })
}

test "someone can make a hundred requests in a day, but can't go on and fill the desk" {
  set_time_limit(2m)
  play(() => {
    (ann, bo) = (joined("ann"), joined("bo"))
    asking = Server.requests.ask("W".repeat(200), "W".repeat(4_000))
    ids = List.filled_by(100, _ => ann.send(asking))
    expect ann.send(asking) fails e and e.message.contains("100 requests")

    ann.send(Server.requests.withdraw(ids[0]))
    kill()
    start([])
    expect ann.send(asking) fails e and e.message.contains("100 requests")
    _ = bo.send(asking)

    wait(24h)
    _ = ann.send(asking)
    expect ann.send(Server.requests.mine()).size == 101
  })
}
