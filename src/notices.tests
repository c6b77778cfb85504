import test_tabs
import server/scenarios { checkpoint, last_as_reply, set_peer, wait }
import ./desk
import ./filling
import ./main { play }
import ./office { asks, open_office, releasing, withholding_rest }

with scenarios

// Returns the one mail that a step sends to Ann, if it sends any.
fn mail_from(step: fn()) -> Text? {
  wait(10s)
  since = checkpoint()
  step()
  wait(10s)
  sent = since.outgoing_calls("MAIL ann@example.com")
  expect sent.size <= 1
  if sent.is_empty() { none } else { last_as_reply(sent).body }
}

test "a requester is mailed a link to their estimate, and nothing of what they asked for" {
  play(() => {
    (office, ann) = (open_office(), asks("ann"))
    expect mail_from(() => office.list(ann.id, [office.contract])) is none
    expect mail_from(() => office.send(ann.id))?.trim()
      == "Your estimate is ready. Sign in to see it:\n\nhttps://app.example/requests/{ann.id}"
  })
}

test "a requester is told when their request is closed" {
  play(() => {
    (office, ann) = (open_office(), asks("ann"))
    closing = Server.desk.close(ann.id, "We have none.")
    expect mail_from(() => office.clerk.send(closing)) is some(text) and text.contains("closed")
  })
}

test "a requester is told when their last document is released or withheld" {
  play(() => {
    office = open_office()
    ann = office.order_for("ann", [office.contract, office.letters])
    expect mail_from(() => office.release(ann.id, [office.contract])) is none
    last = each(
      releasing(office.clerk, ann.id, [office.letters]),
      Server.filling.withhold(ann.id, office.letters, "It's sealed."),
      withholding_rest(ann),
    )
    expect mail_from(() => office.clerk.send(last))?.trim()
      == "Your records request is waiting for you at the counter. Sign in to see it:\n\n"
        + "https://app.example/requests/{ann.id}"
    expect mail_from(() => office.pay(ann, 20.00)) is none
  })
}

test "the mail calls a request complete only if there's nothing to settle" {
  play(() => {
    office = open_office()
    ann = office.order_for("ann", [office.contract])
    has_paid = each(false, true)
    if has_paid { office.pay(ann, 5.00) }
    expect mail_from(() => office.withhold(ann, office.contract)) is some(text)
      and text.contains("complete") != has_paid
  })
}

test "mail waits three days for the relay, and is then dropped with no word to the clerk"
    with test_tabs {
  play(() => {
    (outage, mail_count) = each((1h, 1), (73h, 0))
    (office, ann) = (open_office(), asks("ann"))
    office.list(ann.id, [office.contract])
    set_peer("smtp", :down)
    office.send(ann.id)
    wait(outage)

    since = checkpoint()
    set_peer("smtp", :ok)
    wait(24h)
    expect since.outgoing_calls("MAIL ann@example.com").size == mail_count
    expect office.clerk.open_tab("/desk/{ann.id}").is_visible("Sent to the requester")
  })
}
