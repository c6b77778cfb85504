// One request, as a clerk sees it.
import ../../src/desk
import ../../src/worksheets
import ./layout { Shell }
import ./order_filler { OrderFiller }
import ./reason_button { ReasonButton }
import ./request_parts { ClosedNotice, History, RequestHeading, WithdrawnNotice }
import ./worksheet { WorksheetEditor }

view CaseScreen(id: Text) at "/desk/{id}" in Shell {
  live details = await Server.desk.open(id)
  live requester = await Server.desk.requester(id)
  live sheet = await Server.worksheets.open(id)
  live stage = @details.stage

  <RequestHeading details={@details} asked_by="{@requester.name} ({@requester.email})"/>
  match @stage {
    :searching | :offered(_) | :revising => <WorksheetEditor
      id={id}
      sheet={@sheet}
      is_sent={@stage is :offered(_)}
    />
    :accepted(order) => <OrderFiller id={id} order={order} documents={@sheet.documents}/>
    :withdrawn => <WithdrawnNotice/>
    :closed(reason) => <ClosedNotice reason={reason}/>
  }
  <History events={@details.history}>
    if @stage.is_open() { <CloseButton id={id}/> }
  </History>
}

view CloseButton(id: Str) {
  <ReasonButton
    class="small end"
    question="Close without releasing anything?"
    verb="Close request"
    on.confirm={await Server.desk.close(id, value)}
  >
    "Close this request"
  </ReasonButton>
}
