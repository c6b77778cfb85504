// The page with more data, and odder use, than the other scenes give it.
import test_tabs { css }
import server/scenarios { anonymous, checkpoint }
import ./account { mailed_code, signed_in }
import ./catalog { Particulars }
import ./main { play }
import ./office { open_office, voiding }
import ./people
import ./requests
import ./reset

with scenarios, test_tabs

test "one document is picked out of an estimate of 500" {
  set_time_limit(5m)
  play(() => {
    office = open_office()
    ids = List.filled_by(500, i => {
      office.clerk.send(Server.catalog.add(Particulars {
        title: "Permit {i}",
        pages: 2,
        review_minutes: 1,
      }))
    })

    ann = office.estimate_for("ann", ids)
    tab = ann.open_tab()
    expect tab.texts(css(".fee output")) == ["$500.00"]
    tab.click("Untick all")
    tab.click("Permit 1")
    tab.reload()
    tab.click("Accept this fee")
    tab.click("Accept")
    expect ann.order().fee() == 100
  })
}

test "the longest title and the largest fee fit a phone" {
  play(() => {
    office = open_office()
    huge = Particulars { title: "W".repeat(200), pages: 100_000, review_minutes: 100_000 }
    tab = office.estimate_for("ann", [office.clerk.send(Server.catalog.add(huge))]).open_tab()
    tab.resize(360, 700)
    expect tab.texts(css(".fee output")) == ["$75,000.00"]
    expect not tab.overflows_horizontally(css("html"))
  })
}

test "clicking and typing at random doesn't break a requester's page or a clerk's" {
  set_time_limit(5m)
  play(() => {
    office = open_office()
    ann = office.estimate_for("ann", [office.contract, office.letters])
    ann.open_tab().run_random_steps(40)
    office.clerk.open_tab("/desk/{ann.id}").run_random_steps(40)
  })
}

test "a long word leaves room for the other columns, in every table that shows it" {
  play(() => {
    office = open_office()
    long = Particulars {
      title: "W".repeat(200),
      pages: 1,
      review_minutes: 1,
      note: "W".repeat(2_000),
    }

    id = office.clerk.send(Server.catalog.add(long))
    ann = office.order_for("ann", [id])
    office.release(ann.id, [id])
    office.pay(ann, 0.75)
    office.clerk.send(voiding(ann, 0, "W".repeat(1_000)))

    since = checkpoint()
    office.clerk.send(Server.people.invite("W".repeat(100), "bo@example.com", :resident))
    anonymous().send(Server.reset.set_password(mailed_code("bo", since), "a-password"))
    _ = signed_in("bo").send(Server.requests.ask("W".repeat(200), ""))

    tab = office.clerk.open_tab("/fees")
    tab.resize(1_280, 800)
    for address in ["/desk", "/desk/{ann.id}", "/catalog", "/takings", "/"] {
      tab.visit(address)
      headings = tab.bounding_boxes(css("th"))
      expect headings.size >= 4 and headings.all(it => it.x + it.width <= 1_280.0)
    }
  })
}

test "clicking and typing at random doesn't break the counter or the takings" {
  set_time_limit(5m)
  play(() => {
    office = open_office()
    ann = office.order_for("ann", [office.contract, office.emails])
    office.pay(ann, 110.00)
    for address in ["/desk/{ann.id}", "/takings"] {
      office.clerk.open_tab(address).run_random_steps(40)
    }
  })
}

test "the takings can be asked for the first day and the last" {
  play(() => {
    tab = open_office().clerk.open_tab("/takings?day=0001-01-01")
    expect tab.is_visible("Nothing was recorded on this day.")
    tab.visit("/takings?day=9999-12-31")
    expect tab.is_visible("That day can't be shown.")
  })
}

test "a short window leaves the fee card's buttons at their size, and within reach" {
  play(() => {
    office = open_office()
    tab = office.clerk.open_tab("/desk/{office.order_for("ann", [office.emails]).id}")
    tab.resize(1_280, 1_000)
    height = tab.bounding_box("Withhold all that remain").height
    tab.resize(1_280, 500)
    expect tab.bounding_box(css(".fee-card")).height < 500.0
    expect tab.bounding_box("Withhold all that remain").height == height
  })
}
