// Where a requester trims an estimate, and accepts what's left.
import calls
import widgets/dialog
import ../../share/estimate { Estimate, Item, fee_for }
import ../../src/requests
import ./fee_card { FeeCard }
import ./item_table { ItemTable, ItemTitle }
import ./wording { dollars }

pub view EstimateChooser(
  id: Str,
  estimate: Estimate,
  released_ids: [Text],
  edit unticked_ids: List<Text>,
) {
  live ticked_ids = estimate.document_ids().filter(it => not @unticked_ids.has(it))
  live offered = estimate.lines.map(line => estimate.price(line, released_ids))
  live chosen = estimate.price_ticked(@ticked_ids, released_ids)
  live saving = fee_for(@offered) - fee_for(@chosen)
  live decision = calls.deciding_on(estimate.version)

  action accept() {
    skip if running

    // What's sent is what the question was about, even if a revision arrives while it's open.
    (version, asked_ids) = (copy @decision.seen, copy @ticked_ids)
    documents = @chosen.size.with_noun("document", "documents")
    question = "Accept {dollars(fee_for(@chosen))} for {documents}?"
    detail = "You can't change your choice afterward. The fee may go down, but never up."
    if await dialog.confirm(question, detail: detail, accept: "Accept") {
      await Server.requests.accept(id, version, asked_ids)
    }
  }

  if estimate.version > 1 {
    <p class="alert warning">
      "The clerk has revised this estimate. This is estimate {estimate.version}, so please look it over again."
    </p>
  }
  <div class="with-fee">
    <div class="stack">
      <div class="row">
        <h2>"Tick the documents you still want"</h2>
        if @chosen.size < @offered.size {
          <button class="link end" on.click={@unticked_ids = []}>"Tick all"</button>
        } else {
          <button class="link end" on.click={@unticked_ids = estimate.document_ids()}>
            "Untick all"
          </button>
        }
      </div>
      <ItemTable items={@offered}>
        view document(item) { <Tick item={item} unticked_ids={edit @unticked_ids}/> }
      </ItemTable>

      // On a narrow screen the receipt is below the list, so this keeps the fee in view.
      <div class="running-fee" aria-hidden="true">
        "{@chosen.size} of {@offered.size} ticked"
        <strong>{dollars(fee_for(@chosen))}</strong>
      </div>
    </div>
    <FeeCard title="Your fee" items={@chosen} rates={estimate.rates}>
      if @saving > 0 { <p class="success">"You've trimmed {dollars(@saving)}."</p> }
      <button class="primary" disabled={@chosen.is_empty()} on.click={accept()}>
        "Accept this fee"
      </button>
      <small class="muted">"Once you accept, it never rises. You pay when you collect."</small>
    </FeeCard>
  </div>
}

view Tick(item: Item, edit unticked_ids: List<Text>) {
  live id = item.line.document_id

  <label class="tick">
    <input
      type="checkbox"
      aria-label={item.line.title}
      checked={not @unticked_ids.has(@id)}
      on.change={
        if checked { @unticked_ids.retain(it => it != @id) } else { @unticked_ids.push(@id) }
      }
    />
    <ItemTitle item={item}/>
  </label>
}
