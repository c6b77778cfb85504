// One request, as the person who asked sees it.
import icons { Icon }
import widgets/dialog
import ../../src/requests
import ./estimate_chooser { EstimateChooser }
import ./layout { Shell }
import ./order_receipt { OrderReceipt }
import ./request_parts { ClosedNotice, History, RequestHeading, WithdrawnNotice }

view RequestScreen(id: Text) at "/requests/{id}" in Shell {
  live details = await Server.requests.one(id)

  <RequestHeading details={@details} asked_by="you"/>
  match @details.stage {
    :searching => <Waiting title="The clerk is looking for your records"/>
    :offered(estimate) => <EstimateChooser
      id={id}
      estimate={estimate}
      released_ids={@details.released_ids}
    />
    :revising => <Waiting title="The clerk is revising your estimate"/>
    :accepted(order) => <OrderReceipt order={order}>
      if order.items.any(item => item.outcome is :released) {
        <p>"Collect your copies at the clerk's counter, and pay there."</p>
      }
    </OrderReceipt>
    :withdrawn => <WithdrawnNotice/>
    :closed(reason) => <ClosedNotice reason={reason}/>
  }
  <History events={@details.history}>
    if @details.stage.is_open() { <WithdrawButton id={id}/> }
  </History>
}

view Waiting(title: Str) {
  <div class="empty">
    <Icon name={icons.file_search}/>
    <h2>{title}</h2>
    <p>"We'll email you when the estimate is here. You can then untick whatever you don't need."</p>
  </div>
}

view WithdrawButton(id: Str) {
  <button
    class="small end"
    on.click={
      if await dialog.confirm(
        "Withdraw this request?",
        detail: "The clerk will stop work on it, and you'll owe nothing.",
        accept: "Withdraw",
        is_destructive: true,
      ) {
        await Server.requests.withdraw(id)
      }
    }
  >
    "Withdraw request"
  </button>
}
