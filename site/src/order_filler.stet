// Where a clerk deals with each document that a requester accepted.
import calls { Seen }
import widgets/dialog
import ../../share/estimate { Item }
import ../../share/order { Order }
import ../../share/progress { Reason }
import ../../src/catalog { Cataloged }
import ../../src/counter
import ../../src/filling
import ./count_form { CountButton }
import ./counter_forms { CollectButton, MoneyForm, VoidButton }
import ./document_cells { PrivateNote }
import ./order_receipt { OrderReceipt }
import ./reason_button { ReasonButton }
import ./release_dialog { Outgoing, ReleaseDialog }
import ./wording { dollars }

pub view OrderFiller(id: Str, order: Order, documents: [Cataloged]) {
  live pending = order.items.filter(item => item.outcome is :pending)
  live deposit_due = order.deposit_due()
  live documents_by_id = Map.of(documents, it => (it.id, it))
  live standing = calls.deciding_on(order.standing())
  var asking_about: List<Outgoing>? = none
  var has_agreed = false

  fn cataloged(item: Item) -> Cataloged {
    @documents_by_id.get(item.line.document_id) else panic("an accepted document stays listed")
  }

  fn public_title(item: Item) -> Text { cataloged(item).particulars.title }

  fn release(items: List<Item>) {
    // What's sent is what the question was about, even if a title changes while it's open.
    // allow(unchecked-edit): the question itself lists each title that has changed by now.
    seen_titles = Seen.of(order.items.map(item => public_title(item)))
    @asking_about = items.map(item => Outgoing {
      document_id: item.line.document_id,
      accepted_title: item.line.title,
      public_title: public_title(item),
    })

    await until @asking_about is none
    if @has_agreed {
      await Server.filling.release(id, items.map(item => copy item.line.document_id), seen_titles)
    }
  }

  <OrderReceipt order={order}>
    view for_clerk(item) {
      listed = cataloged(item)
      is_pending = item.outcome is :pending
      <ForClerk>
        if is_pending and listed.particulars.title != item.line.title {
          <p class="alert warning">
            "The public list will call this “{listed.particulars.title}”."
          </p>
        }
        if is_pending and item.charge.review > 0 and listed.is_released {
          <span class="badge primary">"Since released to someone else"</span>
        }
        <PrivateNote note={listed.particulars.note}/>
        <div class="row item-buttons">
          if is_pending {
            <PendingButtons
              id={id}
              item={item}
              is_held={@deposit_due > 0}
              on.release={await release([item])}
            />
          }
          if item.outcome is not :withheld(_) and not order.predates_books {
            <CountButton id={id} line={item.line}/>
          }
          if item.charge.review > 0 { <WaiveButton id={id} item={item}/> }
        </div>
      </ForClerk>
    }
    view for_entry(position) {
      <ForClerk>
        <VoidButton
          entry={order.entries[position]}
          on.void={await Server.counter.void(id, @standing.seen, position, value)}
        />
      </ForClerk>
    }
    <ForClerk>
      if order.due() > 0 {
        <MoneyForm
          verb="Record payment"
          on.record={await Server.counter.pay(id, @standing.seen, value.amount, value.method)}
        />
      }
      if order.overpaid() > 0 {
        <MoneyForm
          verb="Record refund"
          on.record={await Server.counter.refund(id, @standing.seen, value.amount, value.method)}
        />
      }
      if @deposit_due > 0 {
        <p class="deposit alert warning">
          "Nothing can be released until {dollars(@deposit_due)} more of the deposit is paid."
        </p>
      } else if not @pending.is_empty() {
        <button class="primary" on.click={await release(@pending)}>
          "Release all that remain"
        </button>
      } else if order.due() == 0 and order.has_copies_to_collect() {
        <CollectButton id={id}/>
      }
      if not @pending.is_empty() {
        <WithholdRestButton
          count={@pending.size}
          on.withhold={await Server.filling.withhold_rest(id, @standing.seen, value)}
        />
      }
    </ForClerk>
  </OrderReceipt>
  <ForClerk>
    if @asking_about is some(outgoing) {
      <ReleaseDialog
        documents={outgoing}
        on.answer={
          @has_agreed = value
          @asking_about = none
        }
      />
    }
  </ForClerk>
}

// A printout is handed to the requester, so all that a clerk gets beyond the receipt goes in this.
view ForClerk(children: view()) { <div class="for-clerk">children()</div> }

view PendingButtons(id: Str, item: Item, is_held: Bool, on.release) {
  live title = item.line.title

  <button
    class="small"
    aria-label="Release {@title}"
    disabled={is_held}
    on.click={await on.release()}
  >
    "Release"
  </button>
  <ReasonButton
    class="small ghost"
    aria-label="Withhold {@title}"
    question="Withhold “{@title}”?"
    verb="Withhold it"
    on.confirm={await Server.filling.withhold(id, item.line.document_id, value)}
  >
    "Withhold"
  </ReasonButton>
}

view WithholdRestButton(count: Int, on.withhold: Reason) {
  <ReasonButton
    class="ghost"
    question="Withhold {count.with_noun("document", "documents")}?"
    verb="Withhold all"
    on.confirm={await on.withhold(value)}
  >
    "Withhold all that remain"
  </ReasonButton>
}

view WaiveButton(id: Str, item: Item) {
  <button
    class="small ghost"
    aria-label="Waive review of {item.line.title}"
    on.click={
      question = "Take {dollars(item.charge.review)} off this fee?"
      if await dialog.confirm(question, detail: "It can't be put back.", accept: "Yes, waive") {
        await Server.filling.waive_review(id, item.line.document_id)
      }
    }
  >
    "Waive review"
  </button>
}
