// One request, as the person who asked sees it.
import icons { Icon }
import widgets/dialog
import ../../share/order { Order }
import ../../share/progress { Status }
import ../../src/requests
import ./estimate_chooser { EstimateChooser }
import ./layout { Shell }
import ./order_receipt { OrderReceipt }
import ./request_parts { ClosedNotice, History, RequestHeading, WithdrawnNotice }
import ./wording { dollars }

view RequestScreen(id: Text) at "/requests/{id}" in Shell {
  live details = await Server.requests.one(id)

  <RequestHeading details={@details} asked_by="you"/>
  match @details.stage {
    :searching => <Waiting title="The clerk is looking for your records"/>
    :offered(estimate) => <EstimateChooser
      id={id}
      estimate={estimate}
      released_ids={@details.released_ids}
    />
    :revising => <Waiting title="The clerk is revising your estimate"/>
    :accepted(order) => {
      <p class="alert next-step">{next_step(@details.stage.status(), order)}</p>
      <OrderReceipt order={order}/>
    }
    :withdrawn => <WithdrawnNotice/>
    :closed(reason) => <ClosedNotice reason={reason}/>
  }
  <History events={@details.history}>
    if @details.stage.is_open() { <WithdrawButton id={id}/> }
  </History>
}

fn next_step(status: Status, order: Order) -> Text {
  copies = if order.has_copies_to_collect() { ", and collect your copies there" } else { "" }
  match status {
    :deposit_due =>
      "Pay {dollars(order.deposit_due())} at the clerk's counter to cover your deposit. "
        + "Nothing is released until you do."
    :accepted => "The clerk is preparing your documents. We'll email you when that's done."
    :payment_due => "Pay {dollars(order.due())} at the clerk's counter{copies}."
    :refund_due =>
      "Ask for your refund of {dollars(order.overpaid())} at the clerk's counter{copies}."
    :ready_to_collect => "Collect your copies at the clerk's counter."
    else => "There's nothing more to settle."
  }
}

view Waiting(title: Str) {
  <div class="empty">
    <Icon name={icons.file_search}/>
    <h2>{title}</h2>
    <p>"We'll email you when the estimate is here. You can then untick whatever you don't need."</p>
  </div>
}

view WithdrawButton(id: Str) {
  <button
    class="small end"
    on.click={
      if await dialog.confirm(
        "Withdraw this request?",
        detail: "The clerk will stop work on it, and you'll owe nothing.",
        accept: "Withdraw",
        is_destructive: true,
      ) {
        await Server.requests.withdraw(id)
      }
    }
  >
    "Withdraw request"
  </button>
}
