# Notes

## Open questions
None.

## Rules that must always hold
Fees
1. An accepted fee never rises, and nor does any charge in it.
2. Nobody is charged review time for a document that was released, to anyone, before they accepted.
3. Accepting an estimate that the clerk has since changed is refused. So one that's on offer has just the listed documents, as the catalog has them now.
4. Only the person who asked can accept, and they pay only for the documents that they ticked, once each, at the estimate's prices.
5. A receipt always shows the fee and the rates that were accepted.
6. A clerk who sends an estimate is told of every listed document whose pages or minutes the requester set.

What's final

7. A document that has been released is on the public list for good, and no other is on it.
8. A released or withheld document keeps its outcome, and a withdrawn or closed request stays so.
9. A title that a document has had while released is never given to another.

Privacy

10. The public list never shows who asked.
11. The public list tells no more than the month in which a document first went out, even by its order or an id.
12. Only clerks see the notes on a document. They alone see its former titles too, except that a receipt and its history stay as accepted.
13. Only clerks and the person who asked see a request, or its entries. Only clerks see the takings.
14. No title that changed after acceptance is released unless the clerk's question showed it.
15. A printout of an accepted request has nothing that only clerks may see.

The counter

16. What's paid is never below zero or above the accepted fee.
17. No entry is ever altered or removed, and a collection is never undone.
18. Nothing is released while its order's deposit is short, or collected while money is due.
19. Nobody records money or a collection on their own request.
20. A worksheet's debt counts every released document that the requester hasn't paid for.

Counts of the pages really copied

21. A count changes no review charge, no other document's charge, and no other request.
22. Only a clerk or an admin enters a count, and never on their own request.

Who may do what

| Who | May |
|-|-|
| A visitor | Browse the released documents, see the rates and the deposit limit, and join as a resident |
| A resident | Also ask for records, and follow, accept or withdraw their own requests |
| A clerk | Also keep the catalog and its notes, and estimate, close, fill, count pages or record money and collection on anyone's request but their own. List the takings. Invite and disable residents |
| An admin | Also set the rates and the deposit limit, and give out roles |

## Other rules
- A new desk charges $0.25 a page and $30.00 an hour. Each document's review is rounded down to a whole cent.
- Fees are paid and copies are collected at the clerk's counter. The desk records both, but moves no money and stores no files.
- Anyone may join. One account can make 100 requests in a day, by UTC. Those that are withdrawn or closed still count, and no request is ever removed.
- An estimate keeps the rates and the deposit limit that it was sent with, and doesn't expire. It stays open until it's accepted or changed, or the request ends.
- Two people who accept a document before its first release both pay for its review, unless the clerk waives it. Once it goes to one of them, the clerk is told on the other's request.
- A requester doesn't see the clerk's list until it's sent. Every document in it starts out ticked, and at least one has to stay so. Their ticks stay on their device until they sign out, and a document that a revision adds starts out ticked. But one that they unticked stays so, even if one revision removes it and a later one brings it back.
- Adding or removing a document takes a sent estimate back until the clerk sends it again. So does correcting a document's title, pages or minutes, for every open estimate that lists it. Editing its note or department doesn't.
- A clerk may correct a document that's listed for their own request. If the requester entered a listed document, or ever changed its pages or minutes, the worksheet says so beside it, with the figures from just before their first change. It says both if they did both. No later edit clears this. A change to only the title, department or note isn't marked, and nor is one from before the desk kept marks.
- A marked estimate can still be sent. But the clerk is stopped once if a mark appears while they're looking, as they are for any other change to the list.
- The catalog's and the picker's counts of requests leave out the clerk's own, at any stage. The trays' counts include them.
- If a document is released while someone is looking at their estimate, they can still accept, and get the lower fee.
- A document can't be given a title that another has, so that a released one isn't entered again as new. Case, spacing, invisible characters and typesetting, such as a curly quote or a long dash, make no difference, except for a gap between two digits: "Lots 1 2" aren't "Lots 12". A run of dashes is one dash, and ´ and \` are apostrophes. A fraction sign is its digits and slash, set apart from any digit before it, so "12½" is "12 1/2" and isn't "121/2". If a desk already has two spellings of one title, both stay, and can be edited. But one that gives the title up can't take it back while the other owns it.
- Every title that a document has had while released stays its own, in all those spellings, and it may take one back. A refusal gives its present title, and the catalog and the picker show its former ones. A title that's given up before the first release is free, and so is one that was lost before the desk kept them.
- The clerk's picker offers the document that has the typed title, or had it while released, and then up to 20 of the newest that have every typed word.
- After acceptance, the clerk releases or withholds each document. A withheld one costs nothing, and the requester sees the reason. "Withhold all that remain" gives them one reason, and is stopped if the fee or what's paid has changed since the clerk saw it.
- On an accepted request, a clerk may count the pages really copied for a pending or released document, and count it again. A count is a whole number, and at least 1. It's optional, doesn't wait for a deposit, and can follow payment or collection. It sends no mail, and the catalog and the public list keep their own pages.
- A counted document's copying is charged by its count, at the order's rate, unless that would raise the charge. A count never does, even to mend an earlier count, so a slip such as 15 for 150 can be corrected on the receipt but not in the fee. The fee, what's due or overpaid, and the status follow at once.
- The receipt shows the latest count beside the estimated pages, and the history has every count. The fee's copying line adds up the pages that are charged for. Where those are fewer than a document's count, the receipt says so beside it.
- A clerk's printout of an accepted request has the whole receipt and the history, even if a dialog is open. It has no note, changed title, message for the clerk, button or form.
- A request can be withdrawn by its requester, or closed by a clerk with a reason, only until its fee is accepted.
- The public list gives the month of each document's first release, by UTC. The newest month is first, and within a month it's by title, whatever the case or accents, with "Lot 9" before "Lot 10".
- The public list shows a document as the catalog has it today, so a clerk can mend a title that names someone.
- The question before a release lists each document being released whose title differs at all from the accepted one, with both titles. The release is refused if any title in the order is no longer as the page had it when it asked. A change that the page already had doesn't stop it.
- A requester is mailed when an estimate is sent, when their request is closed, and when its last document is dealt with. The mail has a link, and no amounts or anything that they asked for. It calls the request complete only if that's its status.

## Other rules of the counter
- An entry is a payment, a refund or a void, on an accepted request. "Paid" is payments less refunds, leaving out voided ones. What's due is the fee less that, and the rest is overpaid.
- A payment is from $0.01 up to what's due, and a refund from $0.01 up to what's overpaid. Each is by cash, check or card.
- A payment or a refund can be voided once, with a reason that the requester sees. It stays on the receipt, struck out. A void is refused if it would leave less than nothing paid, even for a returned check, and can't itself be voided.
- An entry is refused if the fee or what's paid has changed since the clerk saw it, even if it has changed back.
- The receipt shows what's paid, what's due or overpaid, and each entry's date, amount, method and clerk.
- The deposit limit is from $0.00 to $100,000.00, and at first $50.00. An order keeps its estimate's. While its review charges total more than that, the whole total is its deposit. Withholding and waiving never wait for a deposit, and may lower or end it.
- A collection needs no document pending, at least one released, and nothing due. It stands even if a payment is voided afterward.
- The trays and My requests show what's due or overpaid, and how much of a deposit is still to pay. The requester's page says what to do next.
- A tray's search matches the status, the fee and the balance as the row shows them. The fee and the balance sort by amount.
- A worksheet gives the requester's debt. For each of their other accepted requests, whatever its status, that takes the price of its released documents less what's paid, and adds up those that are above zero. The estimate can still be sent, and a change to that total doesn't stop the clerk.
- The takings list a day's entries by the clerk's own time zone, with a net total for each method. They include the entries on the clerk's own requests. A void counts on the day that it's made, so a past day never changes, and its payment isn't struck out there.
- An order that was complete before the desk kept books stays so, owes nothing, takes no entries or counts, and can't be marked as collected. Other orders from then start with nothing paid. No order or estimate from then needs a deposit, unless the estimate is sent again.

An accepted request has the first status that fits:

| When | Status | Tray |
|-|-|-|
| A document is pending, and the deposit is short | Deposit due | With requester |
| A document is pending | Accepted | To release |
| Money is due | Payment due | At the counter |
| It's overpaid | Refund due | At the counter |
| Released copies are uncollected | Ready to collect | At the counter |
| Otherwise | Complete | Finished |
