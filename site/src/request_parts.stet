// The parts of a request that its requester and the clerk both see.
import icons { Icon }
import locale
import ../../share/progress { Event, Status, Step }
import ../../src/requests { Details, Summary }
import ./wording { dollars, pages }

pub view RequestHeading(details: Details, asked_by: Str) {
  <title>{details.subject}</title>
  <header>
    <hgroup>
      <h1>{details.subject}</h1>
      <p class="row">
        <StatusBadge status={details.stage.status()}/>
        "Asked by {asked_by} on {locale.moment_date(details.asked_at)}"
      </p>
    </hgroup>
  </header>
  if not details.description.is_blank() { <p class="asked written">{details.description}</p> }
}

pub view StatusBadge(status: Status) { <span class="badge {tone(status)}">{status.label}</span> }

table tone(status: Status) -> Literal {
  :searching or :revising or :accepted                    => "primary"
  :offered or :deposit_due or :payment_due or :refund_due => "warning"
  :ready_to_collect or :complete                          => "success"
  :withdrawn or :closed                                   => ""
}

// This is empty if nothing is due or overpaid.
pub fn balance_text(summary: Summary) -> Text {
  Summary { balance, deposit_due, .. } = summary
  if balance == 0 { return "" }
  if balance < 0 { return "{dollars(-balance)} overpaid" }
  if deposit_due == 0 { return "{dollars(balance)} due" }
  "{dollars(balance)} due, {dollars(deposit_due)} of it as a deposit"
}

pub view WithdrawnNotice() {
  <div class="empty">
    <Icon name={icons.undo_2}/><h2>"This request was withdrawn"</h2><p>"Nothing is owed."</p>
  </div>
}

pub view ClosedNotice(reason: Str) {
  <div class="empty">
    <Icon name={icons.folder_x}/>
    <h2>"This request was closed, and nothing is owed"</h2>
    <p class="written">{reason}</p>
  </div>
}

// `children` is the button that ends the request, while it can be ended.
pub view History(events: [Event], children: view()) {
  <section>
    <div class="row"><h2>"History"</h2> children()</div>
    <ol class="history">
      for i, happened in events key i {
        <li>
          <span>{describe(happened.step)}</span>
          <small class="muted">{locale.date_time(happened.at)}</small>
        </li>
      }
    </ol>
  </section>
}

fn describe(step: Step) -> Text {
  match step {
    :asked => "Request received"
    :estimated(version) => "Estimate {version} sent"
    :taken_back => "Estimate taken back for changes"
    :accepted(fee) => "Fee of {dollars(fee)} accepted"
    :released(count) => "{count.with_noun("document", "documents")} released"
    :withheld(title) => "“{title}” withheld"
    :waived(title) => "Review of “{title}” waived"
    :withdrawn => "Request withdrawn"
    :closed => "Request closed by the clerk"
    :collected => "Copies collected"
    :counted(title, count) => "“{title}” counted at {pages(count)}"
  }
}
