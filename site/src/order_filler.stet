// Where a clerk fills an accepted order, and settles it at the counter.
import calls
import ../../share/estimate { Item }
import ../../share/order { Order }
import ../../share/progress { Reason }
import ../../src/catalog { Cataloged }
import ../../src/counter
import ../../src/filling
import ./clerks_receipt { ClerksReceipt }
import ./counter_forms { CollectButton, MoneyForms, VoidButton }
import ./item_controls { ItemControls }
import ./reason_button { ReasonButton }
import ./release_question { ReleaseQuestion, release_question }
import ./wording { dollars }

pub view OrderFiller(id: Str, order: Order, documents: [Cataloged]) {
  live pending = order.items.filter(item => item.outcome is :pending)
  live is_held = order.deposit_due() > 0
  live documents_by_id = Map.of(documents, it => (it.id, it))
  live question = release_question(id, order, item => cataloged(item).particulars.title)

  // The calls that depend on the money are all made here, since they share this one decision.
  live standing = calls.deciding_on(order.standing())

  fn cataloged(item: Item) -> Cataloged {
    @documents_by_id.get(item.line.document_id) else panic("an accepted document stays listed")
  }

  <ClerksReceipt order={order}>
    view under_document(item) {
      <ItemControls
        id={id}
        item={item}
        listed={cataloged(item)}
        is_held={@is_held}
        predates_books={order.predates_books}
        on.release={await @question.ask_and_release([item])}
      />
    }
    view beside_entry(position) {
      <VoidButton
        entry={order.entries[position]}
        on.void={await Server.counter.void(id, @standing.seen, position, value)}
      />
    }
    view under_fee() {
      <MoneyForms
        order={order}
        on.pay={await Server.counter.pay(id, @standing.seen, value.amount, value.method)}
        on.refund={await Server.counter.refund(id, @standing.seen, value.amount, value.method)}
      />
      <NextStep id={id} order={order} on.release_rest={await @question.ask_and_release(@pending)}/>
      if not @pending.is_empty() {
        <WithholdRestButton
          count={@pending.size}
          on.withhold={await Server.filling.withhold_rest(id, @standing.seen, value)}
        />
      }
    }
    <ReleaseQuestion question={@question}/>
  </ClerksReceipt>
}

// An order waits for its deposit, is then released, and is then collected.
view NextStep(id: Str, order: Order, on.release_rest) {
  live deposit_due = order.deposit_due()

  if @deposit_due > 0 {
    <p class="deposit alert warning">
      "Nothing can be released until {dollars(@deposit_due)} more of the deposit is paid."
    </p>
  } else if order.has_pending() {
    <button class="primary" on.click={await on.release_rest()}>"Release all that remain"</button>
  } else if order.due() == 0 and order.has_copies_to_collect() {
    <CollectButton id={id}/>
  }
}

view WithholdRestButton(count: Int, on.withhold: Reason) {
  <ReasonButton
    class="ghost"
    question="Withhold {count.with_noun("document", "documents")}?"
    verb="Withhold all"
    on.confirm={await on.withhold(value)}
  >
    "Withhold all that remain"
  </ReasonButton>
}
