// What a clerk's printout has, and what it leaves out.
import test_tabs { BrowserTab, css }
import server/scenarios { wait }
import ./main { play }
import ./office { Asker, Office, open_office, retitle, voiding }

with scenarios, test_tabs

fn shown_among(tab: BrowserTab, texts: [Text]) -> List<Text> {
  all = tab.texts(css("body")).join("")
  texts.filter(text => all.contains(text))
}

test "a clerk's printout of an order has the receipt and the history, and nothing of the office's" {
  play(() => {
    office = open_office()
    ann = office.order_for("ann", [office.contract, office.emails])
    office.pay(ann, 110.00, :check)
    office.release(ann.id, [office.contract])
    retitle(office.clerk, office.emails, "Emails about the audit")
    for_clerks: List<Text> = [
      "Box 14",
      "Emails about the audit",
      "Count pages",
      "Void this",
      "Record payment",
    ]

    desk = office.clerk.open_tab("/desk/{ann.id}")
    desk.set_printing(true)
    expect desk.texts(css(".items .title")) == ["Contract", "Emails"]
    expect desk.texts(css(".fee output, .balance dd"))
      == ["$168.00", "$110.00", "$110.00", "$58.00"]
    expect desk.texts(css(".history span"))
      == ["Request received", "Estimate 1 sent", "Fee of $168.00 accepted", "1 document released"]
    expect shown_among(desk, for_clerks) == []
    expect desk.texts(css(".entries td")) == ["Payment", "Mar 1, 2027", "Check", "cleo", "$110.00"]

    desk.set_printing(false)
    expect shown_among(desk, for_clerks) == for_clerks
  })
}

test "a printout of a long order has every document" {
  set_time_limit(5m)
  play(() => {
    office = open_office()
    desk = office.clerk.open_tab("/desk/{office.order_reports(120).id}")
    desk.set_printing(true)
    expect desk.texts(css(".items .title")) == List.filled_by(120, i => "Report {i + 1}")
  })
}

test "a printed worksheet or catalog is for the office, and keeps its notes" {
  play(() => {
    office = open_office()
    ann = office.estimate_for("ann", [office.contract])
    desk = office.clerk.open_tab(each("/desk/{ann.id}", "/catalog"))
    desk.set_printing(true)
    expect desk.texts(css(".private-note")) == ["Box 14"]
  })
}

// ## Any order, whatever the clerk has open

// Between them, these have every button, form and message that a clerk is given.
type Situation = deposit_short | under_way | overpaid | ready_to_collect

fn order_in(office: Office, situation: Situation) -> Asker {
  ann = office.order_for("ann", [office.contract, office.emails])
  _ = office.release_to("bo", [office.contract])
  retitle(office.clerk, office.emails, "Emails about the audit")
  office.pay(ann, 10.00, :check)
  office.clerk.send(voiding(ann, 0, "Check returned"))
  if situation is :deposit_short { return ann }

  office.pay(ann, if situation is :under_way { 110.00 } else { 168.00 })
  office.count(ann, office.contract, 25)
  if situation is :under_way { return ann }

  office.release(ann.id, [office.contract])
  if situation is :overpaid {
    office.withhold(ann, office.emails)
  } else {
    office.release(ann.id, [office.emails])
  }

  ann
}

// The requester's own page is the measure of what's safe, since it's never sent anything else.
fn safe_printout(ann: Asker) -> Text {
  tab = ann.open_tab()
  tab.set_printing(true)
  parts = tab.texts(css(".brand, main > header, .with-fee, section:has(.history)"))
  parts.join(" ").replace("Asked by you", "Asked by ann (ann@example.com)")
}

fn printout(desk: BrowserTab) -> Text {
  desk.set_printing(true)
  expect desk.texts(css("button, form, input, select, textarea")) == []
  text = desk.texts(css("body")).join("")
  desk.set_printing(false)
  text
}

// The labels of the buttons that can be pressed, from the receipt down.
fn buttons_on(desk: BrowserTab) -> List<Text> {
  screen = desk.screen()
  receipt = screen.cut_text("Accepted documents").1 else panic("there's no receipt")
  labels = receipt.split('[').list()[1..].map(part => Text(part.cut(']').0))
  labels.filter(label => not label.ends_with(", disabled"))
}

test "a clerk's printout has just what the requester can see, whatever has been pressed" {
  set_time_limit(5m)
  play(() => {
    office = open_office()
    ann = order_in(office, Situation.all[each(0..Situation.all.size)])
    safe = safe_printout(ann)
    desk = office.clerk.open_tab("/desk/{ann.id}")
    expect printout(desk) == safe

    buttons = buttons_on(desk)
    expect buttons.size >= 4
    for button in buttons + ["Account menu"] {
      desk.click(button)
      question = desk.texts(css("dialog"))
      expect printout(desk) == safe and desk.texts(css("dialog")) == question
      desk.press("escape")
    }
  })
}

test "a clerk's printout has no word of a refusal or an outage" {
  play(() => {
    office = open_office()
    ann = order_in(office, :under_way)
    safe = safe_printout(ann)
    desk = office.clerk.open_tab("/desk/{ann.id}")
    desk.click("Release all that remain")
    if each(false, true) {
      desk.set_network(:offline)
    } else {
      retitle(office.clerk, office.emails, "Emails about Ann Lee")
    }

    desk.click("Yes, release")
    wait(5s)
    expect printout(desk) == safe
    wait(40s)
    expect printout(desk) == safe
  })
}
