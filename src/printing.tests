// What a clerk's printout has, and what it leaves out.
import test_tabs { BrowserTab, css }
import server/scenarios
import ./main { play }
import ./office { open_counter, open_office, retitle }

with scenarios, test_tabs

fn shown_among(tab: BrowserTab, texts: [Text]) -> List<Text> {
  all = tab.texts(css("body")).join("")
  texts.filter(text => all.contains(text))
}

test "a clerk's printout of an order has the receipt and the history, and nothing of the office's" {
  play(() => {
    office = open_counter()
    ann = office.order_for("ann", [office.contract, office.emails])
    office.pay(ann, 110.00, :check)
    office.release(ann.id, [office.contract])
    retitle(office.clerk, office.emails, "Emails about the audit")
    for_clerks: List<Text> = [
      "Box 14",
      "Emails about the audit",
      "Count pages",
      "Void this",
      "Record payment",
    ]

    desk = office.clerk.open_tab("/desk/{ann.id}")
    desk.set_printing(true)
    expect desk.texts(css(".items .title")) == ["Contract", "Emails"]
    expect desk.texts(css(".fee output, .balance dd"))
      == ["$168.00", "$110.00", "$110.00", "$58.00"]
    expect desk.texts(css(".history span"))
      == ["Request received", "Estimate 1 sent", "Fee of $168.00 accepted", "1 document released"]
    expect shown_among(desk, for_clerks) == []
    expect desk.texts(css(".entries td")) == ["Payment", "Mar 1, 2027", "Check", "cleo", "$110.00"]

    desk.set_printing(false)
    expect shown_among(desk, for_clerks) == for_clerks
  })
}

test "a printout of a long order has every document" {
  set_time_limit(5m)
  play(() => {
    office = open_office()
    desk = office.clerk.open_tab("/desk/{office.order_reports(120).id}")
    desk.set_printing(true)
    expect desk.texts(css(".items .title")) == List.filled_by(120, i => "Report {i + 1}")
  })
}

test "a printed worksheet or catalog is for the office, and keeps its notes" {
  play(() => {
    office = open_office()
    ann = office.estimate_for("ann", [office.contract])
    desk = office.clerk.open_tab(each("/desk/{ann.id}", "/catalog"))
    desk.set_printing(true)
    expect desk.texts(css(".private-note")) == ["Box 14"]
  })
}
