import test_tabs { css, open_blank_tab, open_tab }
import server/scenarios { wait }
import ./account { join_by_form, signed_in }
import ./main { play }
import ./office { enter, open_office, public_titles, retitle }

with scenarios, test_tabs

test "a new desk's public list says that it's empty" {
  play(() => {
    tab = open_tab("/fees")
    tab.click("Released")
    expect tab.is_visible("Nothing has been released yet.")
  })
}

test "a visitor sees each released document once, newest first, and can search them" {
  play(() => {
    var office = open_office()
    ann = office.order_for("ann", [office.contract, office.letters, office.invoice])
    office.release(ann.id, [office.contract])
    office = office.at("2027-04-02T09:00:00Z")
    office.release(ann.id, [office.invoice])
    office.release(office.order_for("bo", [office.contract]).id, [office.contract])

    tab = open_tab("/")
    expect tab.texts(css("tbody td")) == [
      "Invoice", "Finance", "April 2027", "3", "$0.75", "Ask for a copy",
      "Contract", "Town Council", "March 2027", "20", "$5.00", "Ask for a copy",
    ]
    tab.type("Search", "contr")
    expect tab.texts(css("tbody .title")) == ["Contract"]
    tab.type("Search", "april")
    expect tab.texts(css("tbody .title")) == ["Invoice"]
  })
}

test "the public list gives the month of first release, newest first and then by title" {
  play(() => {
    var office = open_office().at("2027-01-08T09:00:00Z")
    [zoning, permit, dogs, water] = [
      "Zoning map", "Building permit", "Dog licenses", "Water report",
    ].map(title => enter(office.clerk, title)) else panic("there are four")
    _ = office.release_to("ann", [zoning, permit])
    office = office.at("2027-01-15T09:00:00Z")
    _ = office.release_to("bo", [dogs])
    office = office.at("2027-02-03T09:00:00Z")
    _ = office.release_to("cy", [water, zoning])

    titles: List<Text> = ["Water report", "Building permit", "Dog licenses", "Zoning map"]
    expect public_titles() == titles
    tab = open_tab("/")
    expect tab.texts(css("tbody .title")) == titles
    expect tab.texts(css("tbody td:nth-child(3)"))
      == ["February 2027", "January 2027", "January 2027", "January 2027"]
  })
}

test "months are in order across a new year, and titles whatever their case or accents" {
  play(() => {
    var office = open_office().at("2027-12-31T09:00:00Z")
    titles: List<Text> = ["agenda", "Budget", "Élan contract", "Lot 9", "Lot 10", "Zoning map"]
    _ = office.release_to("ann", titles.reversed().map(title => enter(office.clerk, title)))
    office = office.at("2028-01-01T09:00:00Z")
    _ = office.release_to("bo", [office.invoice])

    expect public_titles() == ["Invoice"] + titles
    expect open_tab("/").texts(css("tbody .title")) == ["Invoice"] + titles
  })
}

test "a month ends at midnight by UTC, wherever the visitor is" {
  play(() => {
    var office = open_office().at("2027-01-31T23:59:00Z")
    _ = office.release_to("ann", [office.contract])
    office = office.at("2027-02-01T00:00:00Z")
    _ = office.release_to("bo", [office.invoice])

    tab = open_blank_tab()
    tab.set_time_zone(each("Pacific/Kiritimati", "Pacific/Pago_Pago"))
    tab.visit("/")
    expect tab.texts(css("tbody .title")) == ["Invoice", "Contract"]
    expect tab.texts(css("tbody td:nth-child(3)")) == ["February 2027", "January 2027"]
  })
}

test "a visitor asks for a copy, and the request is filled in once they've joined" {
  play(() => {
    office = open_office()
    office.release(office.order_for("ann", [office.contract]).id, [office.contract])
    tab = open_tab("/")
    tab.click("Ask for a copy of Contract")
    join_by_form(tab, "bo")
    expect tab.value("What records do you need?") == "Contract"
    tab.click("Send request")
    expect tab.is_visible("A copy of this document from the public list, please.")
  })
}

test "a clerk confirms the title that will go public, and not the one that was accepted" {
  play(() => {
    office = open_office()
    ann = office.order_for("ann", [office.contract])
    retitle(signed_in("admin"), office.contract, "Lease for Ann Smith")
    desk = office.clerk.open_tab("/desk/{ann.id}")
    desk.click("Release Contract")
    expect desk.is_visible("Release “Lease for Ann Smith”?")
    desk.click("Yes, release")
    expect public_titles() == ["Lease for Ann Smith"]
  })
}

type Timing = before_opening | while_reading | while_confirming | while_sending

test "no title goes public unseen, whenever it's changed and however it's released" {
  set_time_limit(5m)
  play(() => {
    timing = Timing.all[each(0..Timing.all.size)]
    button = each("Release Contract", "Release all that remain")
    (office, admin, named) = (open_office(), signed_in("admin"), "Lease for Ann Smith")
    ann = office.order_for("ann", [office.contract, office.letters])

    if timing is :before_opening { retitle(admin, office.contract, named) }
    desk = office.clerk.open_tab("/desk/{ann.id}")
    if timing is :while_reading { retitle(admin, office.contract, named) }
    wait(15s)
    desk.click(button)
    var shown = desk.texts(css("dialog")).join("")
    if timing is :while_confirming { retitle(admin, office.contract, named) }
    wait(15s)
    if timing is :while_sending { desk.set_network(:late_request(5s)) }
    desk.click("Yes, release")
    if timing is :while_sending { retitle(admin, office.contract, named) }
    wait(15s)
    desk.set_network(:ok)

    if timing is :while_confirming | :while_sending {
      expect public_titles() == [] and desk.has_text(css("body"), "changed")
      desk.click(button)
      shown = desk.texts(css("dialog")).join("")
      desk.click("Yes, release")
    }

    expect public_titles().has(named)
    expect public_titles().all(title => title == "Letters" or shown.contains(title))
  })
}
