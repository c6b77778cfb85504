import test_tabs { css, open_tab }
import server/scenarios
import ./account { joined, signed_in }
import ./main { play }
import ./office { set_deposit_limit, set_rates }
import ./people { invited }

with scenarios

test "an admin changes the rates, and a visitor sees them" with test_tabs {
  play(() => {
    tab = signed_in("admin").open_tab("/fees")
    expect tab.texts(css(".stats .rate")) == ["$0.25", "$30.00", "$0.00"]
    tab.type("Dollars a page", "-1")
    tab.click("Save rates")
    expect tab.is_visible("Enter an amount from 0 to 1,000.")
    tab.type("Dollars a page", "0.10")
    tab.type("Dollars an hour", "24")
    tab.click("Save rates")

    visitor = open_tab("/fees")
    expect visitor.texts(css(".stats .rate")) == ["$0.10", "$24.00", "$0.00"]
    expect visitor.texts(css(".example strong")) == ["$14.00", "$2.00"]
    expect not visitor.is_visible("Save rates")
  })
}

test "an admin changes the deposit limit, and a visitor sees it" with test_tabs {
  play(() => {
    (tab, visitor) = (signed_in("admin").open_tab("/fees"), open_tab("/fees"))
    expect visitor.texts(css(".limit")) == ["$50.00"] and not visitor.is_visible("Save limit")
    for typed in ["-0.01", "100000.01"] {
      tab.type("Deposit limit, in dollars", typed)
      tab.click("Save limit")
      expect tab.is_visible("Enter an amount from 0 to 100,000.")
    }

    for (typed, shown) in [("0", "$0.00"), ("100000", "$100,000.00")] {
      tab.type("Deposit limit, in dollars", typed)
      tab.click("Save limit")
      visitor.reload()
      expect visitor.texts(css(".limit")) == [shown]
    }
  })
}

test "neither a resident nor a clerk can change the rates or the deposit limit" {
  play(() => {
    for person in [joined("ann"), invited("cleo", :clerk).0] {
      expect set_rates(person, Rates { per_page: 0.00, per_hour: 0.00 }) fails e
        and e.kind is :forbidden
      expect set_deposit_limit(person, 200.00) fails e and e.kind is :forbidden
    }
  })
}
