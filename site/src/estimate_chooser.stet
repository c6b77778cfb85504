// Where a requester trims an estimate, and accepts what's left.
import calls
import json { Json }
import storage
import widgets/dialog
import ../../share/estimate { Estimate, Item, deposit_for, fee_for }
import ../../src/requests
import ./fee_card { DepositNotice, FeeCard }
import ./item_table { ItemTable, ItemTitle }
import ./wording { dollars }

data Unticked { ids: List<Text> = [] }
Unticked is Json

pub view EstimateChooser(id: Str, estimate: Estimate, released_ids: [Text]) {
  // The ticks are kept on the device, so that they last through a reload or a revision.
  live unticked = storage.slot("unticked-{id}", Unticked {})
  live ticked_ids = estimate.document_ids().filter(it => not @unticked.value.ids.has(it))
  live offered = estimate.lines.map(line => estimate.price(line, released_ids))
  live chosen = estimate.price_ticked(@ticked_ids, released_ids)
  live saving = fee_for(@offered) - fee_for(@chosen)
  live deposit = deposit_for(@chosen, estimate.deposit_limit)
  live decision = calls.deciding_on(estimate.version)

  fn tick(document_id: Text, is_ticked: Bool) {
    @unticked.change(saved => {
      saved.ids.retain(it => it != document_id)
      if not is_ticked { saved.ids.push(copy document_id) }
    })
  }

  action accept() {
    skip if running

    // What's sent is what the question was about, even if a revision arrives while it's open.
    (version, asked_ids) = (copy @decision.seen, copy @ticked_ids)
    documents = @chosen.size.with_noun("document", "documents")
    question = "Accept {dollars(fee_for(@chosen))} for {documents}?"
    var detail = "You can't change your choice afterward. The fee may go down, but never up."
    if @deposit > 0 {
      detail += " You pay {dollars(@deposit)} of it first, as a deposit."
    }

    if await dialog.confirm(question, detail: detail, accept: "Accept") {
      await Server.requests.accept(id, version, asked_ids)
    }
  }

  if estimate.version > 1 {
    <p class="alert warning">
      "The clerk has revised this estimate, so please look it over again."
    </p>
  }
  <div class="with-fee">
    <div class="stack">
      <div class="row">
        <h2>"Tick the documents you still want"</h2>
        if @chosen.size < @offered.size {
          <button class="link end" on.click={@unticked.set(Unticked {})}>"Tick all"</button>
        } else {
          <button
            class="link end"
            on.click={@unticked.set(Unticked { ids: estimate.document_ids() })}
          >
            "Untick all"
          </button>
        }
      </div>
      <ItemTable items={@offered}>
        view document(item) {
          document_id = item.line.document_id
          <Tick
            item={item}
            is_ticked={@ticked_ids.has(document_id)}
            on.tick={tick(document_id, value)}
          />
        }
      </ItemTable>

      // On a narrow screen the receipt is below the list, so this keeps the fee in view.
      <div class="running-fee" aria-hidden="true">
        "{@chosen.size} of {@offered.size} ticked"
        if @deposit > 0 { ", {dollars(@deposit)} deposit" }
        <strong>{dollars(fee_for(@chosen))}</strong>
      </div>
    </div>
    <FeeCard title="Your fee" items={@chosen} rates={estimate.rates}>
      if @saving > 0 { <p class="success">"You've trimmed {dollars(@saving)}."</p> }
      <DepositNotice deposit={@deposit}/>
      <button class="primary" disabled={@chosen.is_empty()} on.click={accept()}>
        "Accept this fee"
      </button>
      <small class="muted">
        "Once you accept, it never rises. You pay at the clerk's counter."
      </small>
    </FeeCard>
  </div>
}

view Tick(item: Item, is_ticked: Bool, on.tick: Bool) {
  <label class="tick">
    <input
      type="checkbox"
      aria-label={item.line.title}
      checked={is_ticked}
      on.change={on.tick(checked)}
    />
    <ItemTitle item={item}/>
  </label>
}
