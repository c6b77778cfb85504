# Notes

## Open questions
None.

## Rules that must always hold
Fees and estimates

1. An accepted fee never rises, and nor does any charge in it.
2. Nobody is charged review time for a document that was released, to anyone, before they accepted. If it's released while they're looking at their estimate, they can still accept, and get the lower fee.
3. Accepting an estimate that the clerk has since changed is refused. Adding or removing a document, or correcting a listed one's title, pages or minutes, takes the estimate back until it's sent again. So one that's on offer has just the listed documents, as the catalog has them now.
4. Only the person who asked can accept, and they pay only for the documents that they ticked, once each, at the estimate's prices.
5. A receipt always shows the fee and the rates that were accepted.
6. A count of the pages really copied changes no review charge, no other document's charge, and no other request.
7. A clerk who sends an estimate is told of every listed document whose pages or minutes the requester set. A mark beside it on the worksheet says that they entered it, or gives the figures from just before their first change, or both.

What's final

8. A document that has been released is on the public list for good, and no other is on it.
9. A released or withheld document keeps its outcome, and a withdrawn or closed request stays so.
10. A document is never given a title that another has, or had while it was released, in any spelling. So a released one isn't entered again as new.

Privacy

11. The public list never shows who asked, and tells no more than the month in which a document first went out, even by its order or an id.
12. Only clerks see the notes on a document. They alone see its former titles too, except that a receipt and its history stay as accepted.
13. Only clerks and the person who asked see a request, or its entries.
14. No title that changed after acceptance is released unless the clerk's question showed it. The question lists each such document being released, with both titles, however little they differ. The release is refused if any title in the order is no longer as the page had it when it asked.
15. A printout of an accepted request has the whole receipt and the history, even if a dialog is open, and nothing that's only for clerks. So it has no note, changed title, message for the clerk, button or form.

The counter

16. What's paid is never below zero or above the accepted fee. It's the payments less the refunds, leaving out voided ones.
17. No entry is ever altered or removed. A collection is never undone, even if a payment is voided afterward.
18. Nothing is released while its order's deposit is short, or collected while money is due.
19. A worksheet's debt counts every released document that the requester hasn't paid for, on any of their other requests, whatever its status.

Who may do what

20. Nobody may do more than this table gives them.

| Who | May |
|-|-|
| A visitor | Browse the released documents, see the rates and the deposit limit, and join as a resident |
| A resident | Also ask for records, and follow, accept or withdraw their own requests |
| A clerk | Also keep the catalog and its notes, even for a document that's listed for their own request. Estimate, close, fill, count pages or record money and collection on anyone's request but their own. List the takings. Invite and disable residents |
| An admin | Also set the rates and the deposit limit, and give out roles |

## Other rules
Requests and estimates
- A request can be withdrawn by its requester, or closed by a clerk with a reason, only until its fee is accepted.
- An estimate keeps the rates and the deposit limit that it was sent with, and doesn't expire.
- Each document in an estimate starts out ticked, unless the requester unticked it in an earlier version, even one from before a revision removed it. Their ticks stay on their device until they sign out.
- An estimate can be sent despite a mark or a debt. The clerk is stopped once if the list or its marks change while they're looking, but not if the debt does.
- A requester is mailed when an estimate is sent, when their request is closed, and when its last document is dealt with. The mail has a link, and no amounts or anything that they asked for. It calls the request complete only if that's its status.

The catalog and the public list
- Case, spacing, invisible characters and typesetting, such as a curly quote or a long dash, make no difference to a title, except for a gap between two digits: "Lots 1 2" aren't "Lots 12". A run of dashes is one dash, and ´ and \` are apostrophes. A fraction sign is its digits and slash, set apart from any digit before it, so "12½" is "12 1/2" and isn't "121/2".
- A released document may take back a former title, and the catalog and the picker show its former ones. Refusing one of its titles to another document gives its present title.
- The clerk's picker offers the document that has the typed title, or had it while released, and then up to 20 of the newest that have every typed word.
- The catalog's and the picker's counts of requests leave out the clerk's own, at any stage.
- The public list shows a document as the catalog has it today. The newest month is first, and within a month it's by title, whatever the case or accents, with "Lot 9" before "Lot 10".

Filling an order
- The clerk releases or withholds each document, and the requester sees the reason for a withholding. "Withhold all that remain" gives them one reason, and is stopped if the fee or what's paid has changed since the clerk saw it.
- Withholding, waiving and counting never wait for a deposit, and the first two may lower or end it.
- A count is optional, and is a whole number from 1 up. It can be made again, and can follow payment or collection.
- The receipt shows the latest count beside the estimated pages, and the history has every count. The fee's copying line adds up the pages that are charged for. Where those are fewer than a document's count, the receipt says so beside it.

Payments and trays
- The receipt shows what's paid, what's due or overpaid, and each entry's date, amount, method and clerk. A voided entry stays on it, struck out, with the reason. The requester's page also says what to do next.
- The trays and My requests show what's due or overpaid, and how much of a deposit is still to pay.
- A tray's search matches the status, the fee and the balance as the row shows them. The fee and the balance sort by amount.
- The takings list a day's entries, including those on the clerk's own requests, with a net total for each method. A void counts on the day that it's made, so a past day never changes, and its payment isn't struck out there.

Desks that earlier builds saved
- An order that was complete before the desk kept books stays so, and can't be marked as collected. Other orders from then start with nothing paid. No order or estimate from then needs a deposit, unless the estimate is sent again.
- A change from before the desk kept marks isn't marked, and a title that was given up before it kept former titles is free.
- If a desk has two spellings of one title, both documents can be edited. But one that gives the title up can't take it back while the other owns it.

An accepted request has the first status that fits:

| When | Status | Tray |
|-|-|-|
| A document is pending, and the deposit is short | Deposit due | With requester |
| A document is pending | Accepted | To release |
| Money is due | Payment due | At the counter |
| It's overpaid | Refund due | At the counter |
| Released copies are uncollected | Ready to collect | At the counter |
| Otherwise | Complete | Finished |
