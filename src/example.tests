// The example in README.md, step by step.
import test_tabs { css, open_tab }
import server/scenarios { becomes_true }
import ./account { join_by_form, sign_in_by_form }
import ./main { play }
import ./office { contract, emails, fill_in }

with scenarios, test_tabs

test "Ann trims an estimate and gets a document, and Bo then pays only for its copying" {
  set_time_limit(5m)
  play(() => {
    (desk, resident, fee) = (open_tab("/"), open_tab("/", browser: "private"), css(".fee output"))
    desk.click("Sign in or join")
    sign_in_by_form(desk, "admin", "a-password")

    resident.click("Ask for records")
    join_by_form(resident, "ann")
    resident.type("What records do you need?", "Paving records")
    resident.click("Send request")

    desk.click("Requests")
    desk.click("Paving records")
    for particulars in [contract, emails] {
      desk.click("New document")
      fill_in(desk, particulars)
      desk.click("Add document")
    }

    desk.click("Send estimate")
    expect becomes_true(15s, () => resident.texts(fee) == ["$168.00"])
    resident.click("Emails")
    expect resident.texts(css(".fee output, .fee-card dd")) == ["$20.00", "$5.00", "$15.00"]
    resident.click("Accept this fee")
    resident.click("Accept")

    expect becomes_true(15s, () => desk.is_visible("Release all that remain"))
    desk.click("Release all that remain")
    desk.click("Yes, release")
    expect becomes_true(15s, () => resident.has_text(css(".next-step"), "Pay $20.00"))

    resident.click("Account menu")
    resident.click("Sign out")
    resident.click("Ask for a copy of Contract")
    join_by_form(resident, "bo")
    resident.click("Send request")

    desk.click("Requests")
    desk.click("Contract")
    desk.type("Reuse a document from the catalog", "Contract")
    desk.click(css("[role=option]"))
    desk.click("Send estimate")
    expect becomes_true(15s, () => resident.texts(fee) == ["$5.00"])
    expect resident.is_visible("Already released: no review charge")
  })
}
