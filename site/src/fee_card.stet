// The receipt that stands beside a list of documents, and adds it up.
import ../../share/estimate { Item, fee_for }
import ../../share/pricing { Rates }
import ./wording { dollars, minutes, pages }

pub view FeeCard(title: Str, items: [Item], rates: Rates, children: view()) {
  live copied = items.filter(item => item.outcome is not :withheld(_))
  live reviewed = @copied.filter(item => item.review is :charged)
  live page_count = @copied.sum(item => i128(item.charged_pages(rates)))
  live minute_count = @reviewed.sum(item => Int(item.line.review_minutes))

  <aside class="card stack fee-card" aria-label={title}>
    <div class="fee">
      <h2>{title}</h2>
      <output>{dollars(fee_for(items))}</output>
    </div>
    <dl>
      <div>
        <dt>"Copying" <small>"{pages(@page_count)} at {dollars(rates.per_page.units)}"</small></dt>
        <dd>{dollars(items.sum(item => item.charge.copying))}</dd>
      </div>
      <div>
        <dt>
          "Review"
          <small>"{minutes(@minute_count)} at {dollars(rates.per_hour.units)} an hour"</small>
        </dt>
        <dd>{dollars(items.sum(item => item.charge.review))}</dd>
      </div>
    </dl>
    children()
  </aside>
}

pub view DepositNotice(deposit: Int) {
  if deposit > 0 {
    <p class="deposit alert warning">
      "A deposit of {dollars(deposit)} has to be paid before anything is released."
    </p>
  } else {
    <p class="deposit muted">"No deposit is needed."</p>
  }
}
