import test_tabs { css, open_blank_tab, open_tab }
import server/scenarios
import ./account { join_by_form }
import ./main { play }
import ./office { enter, open_office, public_titles }

with scenarios, test_tabs

test "a new desk's public list says that it's empty" {
  play(() => {
    tab = open_tab("/fees")
    tab.click("Released")
    expect tab.is_visible("Nothing has been released yet.")
  })
}

test "a visitor sees each released document once, newest first, and can search them" {
  play(() => {
    var office = open_office()
    ann = office.order_for("ann", [office.contract, office.letters, office.invoice])
    office.release(ann.id, [office.contract])
    office = office.at("2027-04-02T09:00:00Z")
    office.release(ann.id, [office.invoice])
    office.release(office.order_for("bo", [office.contract]).id, [office.contract])

    tab = open_tab("/")
    expect tab.texts(css("tbody td")) == [
      "Invoice", "Finance", "April 2027", "3", "$0.75", "Ask for a copy",
      "Contract", "Town Council", "March 2027", "20", "$5.00", "Ask for a copy",
    ]
    tab.type("Search", "contr")
    expect tab.texts(css("tbody .title")) == ["Contract"]
    tab.type("Search", "april")
    expect tab.texts(css("tbody .title")) == ["Invoice"]
  })
}

test "the public list gives the month of first release, newest first and then by title" {
  play(() => {
    var office = open_office().at("2027-01-08T09:00:00Z")
    [zoning, permit, dogs, water] = [
      "Zoning map", "Building permit", "Dog licenses", "Water report",
    ].map(title => enter(office.clerk, title)) else panic("there are four")
    _ = office.release_to("ann", [zoning, permit])
    office = office.at("2027-01-15T09:00:00Z")
    _ = office.release_to("bo", [dogs])
    office = office.at("2027-02-03T09:00:00Z")
    _ = office.release_to("cy", [water, zoning])

    titles: List<Text> = ["Water report", "Building permit", "Dog licenses", "Zoning map"]
    expect public_titles() == titles
    tab = open_tab("/")
    expect tab.texts(css("tbody .title")) == titles
    expect tab.texts(css("tbody td:nth-child(3)"))
      == ["February 2027", "January 2027", "January 2027", "January 2027"]
  })
}

test "months are in order across a new year, and titles whatever their case or accents" {
  play(() => {
    var office = open_office().at("2027-12-31T09:00:00Z")
    titles: List<Text> = ["agenda", "Budget", "Élan contract", "Lot 9", "Lot 10", "Zoning map"]
    _ = office.release_to("ann", titles.reversed().map(title => enter(office.clerk, title)))
    office = office.at("2028-01-01T09:00:00Z")
    _ = office.release_to("bo", [office.invoice])

    expect public_titles() == ["Invoice"] + titles
    expect open_tab("/").texts(css("tbody .title")) == ["Invoice"] + titles
  })
}

test "a month ends at midnight by UTC, wherever the visitor is" {
  play(() => {
    var office = open_office().at("2027-01-31T23:59:00Z")
    _ = office.release_to("ann", [office.contract])
    office = office.at("2027-02-01T00:00:00Z")
    _ = office.release_to("bo", [office.invoice])

    tab = open_blank_tab()
    tab.set_time_zone(each("Pacific/Kiritimati", "Pacific/Pago_Pago"))
    tab.visit("/")
    expect tab.texts(css("tbody .title")) == ["Invoice", "Contract"]
    expect tab.texts(css("tbody td:nth-child(3)")) == ["February 2027", "January 2027"]
  })
}

test "a visitor asks for a copy, and the request is filled in once they've joined" {
  play(() => {
    office = open_office()
    office.release(office.order_for("ann", [office.contract]).id, [office.contract])
    tab = open_tab("/")
    tab.click("Ask for a copy of Contract")
    join_by_form(tab, "bo")
    expect tab.value("What records do you need?") == "Contract"
    tab.click("Send request")
    expect tab.is_visible("A copy of this document from the public list, please.")
  })
}
