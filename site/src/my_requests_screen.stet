// A resident's own requests.
import icons { Icon }
import locale
import ../../src/requests { Summary }
import ./layout { Shell }
import ./request_parts { StatusBadge, balance_text }
import ./wording { dollars }

view MyRequestsScreen() at "/requests" in Shell {
  live mine = await Server.requests.mine()

  <title>"My requests"</title>
  <header>
    <hgroup>
      <h1>"My requests"</h1>
      <p>"Only you and the clerk's office can see these."</p>
    </hgroup>
    <a class="button primary" href="/ask"><Icon name={icons.plus}/>"Ask for records"</a>
  </header>
  if @mine.is_empty() {
    <div class="empty">
      <Icon name={icons.file_search}/>
      <h2>"You haven't asked for anything yet"</h2>
      <p>"Asking is free. You owe nothing until you accept an estimate."</p>
    </div>
  }
  <ul class="requests">
    for summary in @mine { <RequestCard summary={summary}/> }
  </ul>
}

view RequestCard(summary: Summary) {
  <li>
    <a class="card" href="/requests/{summary.id}">
      <div>
        <h2>{summary.subject}</h2>
        <small class="muted">"Asked {locale.moment_date(summary.asked_at)}"</small>
      </div>
      if summary.balance != 0 { <span class="unsettled">{balance_text(summary)}</span> }
      if summary.fee is some(fee) { <strong>{dollars(fee)}</strong> }
      <StatusBadge status={summary.status}/>
    </a>
  </li>
}
