# Records Desk

This is a town's public records desk, as a web app written in Stet. A resident asks for records, and a clerk lists the matching documents with their pages and review minutes. The resident unticks what they don't need, watches the fee fall, and accepts it. That makes an *order*, whose fee can never rise. Once a document has been released to anyone, it goes on a public list, and costs the next person only its copying.

Fees are paid and copies are collected at the clerk's counter. The desk records both, but it moves no money and stores no files. Each payment, refund or void is an *entry* in the order's books, by cash, check or card. An order with a lot of review needs a deposit before anything is released. NOTES.md has the rules.

## Starting it

You need Stet, and Node 22.15 or later. Run this in the project's folder:

    ADMIN_EMAIL=you@example.com ADMIN_PASSWORD='a long password' stet run --watch

Open http://127.0.0.1:8081, and sign in with that address and password. You're now the admin, who can do a clerk's work and invite other clerks under People. A new desk charges $0.25 a page and $30.00 an hour, and asks for a deposit if the review comes to more than $50.00. You can change those under Fees. While you try the desk, it prints its mail in the terminal.

## An example

No clerk may handle their own request, so stay signed in as the admin, and open the same address in a private window for the residents.

1. **Ann asks.** In the private window, press *Ask for records* and then *Create an account*. Give ann@example.com, a name and a password, and press *Join*. Type the code from the mail in the terminal, and press *Join* again. Ask for "Paving records", and press *Send request*.
2. **You send an estimate.** In your own window, open *Requests* and then *Paving records*. With *New document*, add "Contract", which has 20 pages and takes 30 minutes to review. Then add "Emails", with 212 pages and 190 minutes. Press *Send estimate*.
3. **Ann trims it and accepts.** Her page now shows a fee of $168.00. Untick Emails, and it falls to $20.00, which is $5.00 of copying and $15.00 of review. Press *Accept this fee* and then *Accept*.
4. **You release the document.** In your window, press *Release all that remain* and then *Yes, release*. Ann is told to pay $20.00 at the counter. Contract is now on the front page, which doesn't say who asked for it.
5. **Bo asks for a copy.** In the private window, sign out from the menu at the top right. Press *Ask for a copy* beside Contract, create an account for bo@example.com, and press *Send request*.
6. **Bo pays only for the copying.** In your window, open *Requests* and then *Contract*. Type "Contract" where it says *Reuse a document from the catalog*, pick it, and press *Send estimate*. Bo's page shows a fee of $5.00, with "Already released: no review charge".

src/example.tests follows these steps.

## Limits

Fees and the counter
- Two people who accept a document before its first release both pay for its review, unless a clerk waives one. So does one person who accepts it twice. After the first release, the clerk's page for the other order says "Since released to someone else", even if it went to the same person.
- An order whose requester never comes stays in the tray At the counter. A clerk can't close it, or withhold what has been released.
- A clerk can count the pages that were really copied. That can lower the fee but never raises it, even to mend an earlier count. So a slip such as 15 for 150 can be corrected on the receipt, but not in the fee.
- A returned check is recorded by voiding its payment, and that's refused if so much has been refunded that less than nothing would be left paid. Voiding the refund first gets round that, but the day's takings then show the refund's money as back in the till.
- A past day's takings can change if the server's clock is set back into that day.
- A document that's entered again under another title counts as new, and its review is charged again. That includes another way of writing something, such as © for (c).

Mail and printing
- Mail that can't be sent for three days is dropped, and no clerk is told. The worksheet still says "Sent to the requester".
- Only a printout of an accepted request is safe to hand to the requester. A printed worksheet or catalog is for the office, and has the private notes.
- A table prints at most 10,000 rows.

Trust and privacy
- Anyone may join, so a clerk could ask from a second account and then handle that request. An order's history doesn't say which clerk released, counted or waived.
- Retitling a document leaves no mark. So a clerk could give a short or already released document the title of what they're about to ask for, and pay that document's price.
- A clerk who has a request of their own can see a new document appear in the catalog before their estimate is sent.
- A clerk could type the requester's name into a title, which then goes on the public list. The form warns against that.
- Someone who keeps watching the public list sees when documents appear, and so which ones went out together.
- Any admin can demote or disable another.

Sizes
- An account can make 100 requests in a day, by UTC, including any that are withdrawn or closed. No request is ever removed, so someone with many accounts could fill the server.
- A document has up to 100,000 pages and 100,000 minutes. A rate is up to $1,000.00, and the deposit limit is from $0.00 to $100,000.00.

## What's proved

The proofs take Stet's store and sign-in on trust, and say nothing of a call that panics, which saves nothing. Three gaps are shared by many of the rules below:

- **A person is an account,** though one person may have several.
- **A document is one row of the catalog,** whatever its title has become. Which spellings count as one title is only tested.
- **What's paid is the total of an order's entries.** The rules use the same code as the desk to add them up, and that code is only tested.

### For every change

These hold for every mutation, including any that's added later, and none may skip its proof. The server also checks them on every save. They're about changes, so they say nothing of what an earlier build saved.

Fees and estimates
- An accepted fee never rises, and nor does any charge in it. A withheld document costs nothing.
- Nobody is charged review for a document that was released before they accepted.
- Only the requester can accept, and only the estimate that's on offer, at its prices. An order has at least one document and none twice, and starts with no counts.
- An order records the fee, the rates and the deposit limit that were accepted, and they never change.
- An estimate is sent at the day's rates and deposit limit, and one that differs from an earlier one has a new version.
- An estimate on offer has just the listed documents, once each, with the titles, pages and minutes that the catalog has now. Changing any of those takes it back. This one does cover older estimates, since a new build checks them, and won't start if one is wrong.

The counter
- A new order has nothing paid, and no entry is ever altered or removed. Each has the time that it was made and its clerk's name.
- A payment is from a cent up to what's due, and a refund from a cent up to what's overpaid. A void takes back exactly one payment or refund, by its method, and none is voided twice.
- What's paid is never below zero or above the accepted fee. That's checked on every entry, which is refused if it would be.
- While an order's review charges total more than its deposit limit, nothing in it is released unless that whole total is paid.
- A collection is only recorded with no document pending, at least one released and the fee paid, and is never undone.
- An order that was complete before the desk kept books takes no entries, and no other order can become one. Recognizing those orders, and that they owe nothing, are only tested.

Releases and titles
- Every release is recorded, for good.
- A document is only recorded as released when it goes to someone who accepted it. That's proved of the new records that the rule finds, and finding them all is only tested.
- A released or withheld document keeps its outcome, and a withdrawn or closed request stays so.
- No document is given a title that another has, or had while it was released. Each title that a released document gives up is remembered for good, and no other is.

Who may do what
- Nobody changes the list for their own request, or estimates, closes or fills it, or records a count, money or a collection on it. Only the requester withdraws it.
- Whoever enters a document, or changes its pages or minutes, leaves their mark on it. The mark of a change has the figures from just before that person's first one. A mark is never cleared, and nothing else leaves one.
- No account makes more than 100 requests in a day.
- A resident changes no request but their own, and nothing in the catalog. Only an admin changes the rates or the deposit limit.
- Every note on a document belongs to the clerk's office, and never to a person's account.

### For today's routes

These are proved of the route or the function that does the job, so they don't cover a new one.

Estimates and orders
- An estimate's copying is the pages times the rate, and its review is rounded down to a cent.
- Any estimate that a requester's page is sent is the one on offer, and the page is told truly which of its documents have been released.
- Accepting goes through exactly when the request is the caller's, the version given is the one on offer, and the ticks are one or more of its documents. The order then has just the ticked documents.
- A payment or a refund has the amount and the method that the clerk gave, and a void has the entry and the reason that they gave. Each is only made if their page says that it showed the fee, what's paid and the number of entries as they stand.
- A clerk's count goes through exactly when the document is pending or released in someone else's order, and that order wasn't complete before the books.
- The count is saved, and the document's copying becomes the lower of its present charge and the count times the order's rate. Nothing else in the order changes, and nor does any other request, the catalog or the public list.
- An order is never called "Complete" unless exactly its fee is paid and each document is withheld or collected, or it was complete before the books. It's never called "Deposit due" unless its review is over its limit and isn't paid for. The rest of choosing a status is only tested, including that these two show when they should.

The clerk's worksheet
- Typing a document's title in the picker finds it, unless it's already listed. So does typing one that it had while released. That it comes first is only tested.
- The clerk's page gets all of the requester's marks on the listed documents, and no others. An estimate is only sent if that page says that it showed them.
- The debt that the clerk's page gets covers all of the requester's other orders, whatever their status, and nobody else's. Each adds the price of its released documents less what's paid, if that's above zero. One that was complete before the books adds nothing.

Privacy
- The public list has just the documents whose release is recorded, under the catalog's titles, each with the month of its first release by UTC.
- It tells no more of the time than that month. Two desks with the same rates, which released the same documents in the same months, send the same list. Its order for reading, by month and then title, is only tested.
- It would be the same if the desk held no people, requests, notes or former titles.
- Releasing makes no title public but those that the clerk's page says it had. That its question lists the changed ones is only tested. A later correction changes the public title at once.
- What a resident is told on opening, accepting or withdrawing a request, even in a refusal, doesn't depend on a note, an unsent list or anyone else's request. They do learn which of their documents have been released, as the public list shows. Their list of requests names only their own, and doesn't depend on notes or unsent lists.

The proofs about privacy don't cover timing, or a mutation that copies a secret to somewhere that's shown.

## What's only tested

- A clerk's other valid steps go through, and so does a withdrawal. src/model.tests compares the server with a plain model, on generated steps, and src/catalog_model.tests does so for titles, marks and counts of requests.
- The takings miss no entry, and a clerk's day begins and ends by their own time zone.
- The trays and My requests say what's owed, a worksheet shows the debt that it gets, and a requester sees the deposit change as they tick.
- A desk from before the books opens as NOTES.md says. test/old_desk is one that such a build saved.
- No route lets an outsider tell who asked, what they paid or what a note says, and the clerks' routes refuse everyone else. The compiler checks that only src/access.stet and the rules open those rows.
- No route tells a clerk which documents are on the unsent list for their own request.
- The spellings that NOTES.md lists count as one title. A desk that already has two spellings of one title keeps both, as test/two_spellings_desk does.
- Nothing about the page is proved. Tests check that it sends the version, the ticks, the titles, the marks and the amounts that it showed, and that it draws the receipt as it's saved, with a copying line that adds up.
- A clerk's printout of an accepted request has just the receipt and the history from the requester's own page, under their name and email address. That's tested with Chromium's print styles.
- A request's history and the mail are as they should be, and a count sends no mail. Tests also try races, crashes and lost replies.

## Changing it

To check a change, run `stet prove --thorough` and then `stet test --thorough --scripts`. The tests need Chromium. After changing a saved type, run `stet accept`.

Start reading at share/pricing.stet, which has the prices. src/request.stet has a request's steps until it's accepted. src/filling.stet then releases, withholds, waives and counts its documents, and src/counter.stet has the payments. src/state.stet has the saved data and its rules, and the screens are in site/src/. AGENTS.md says where new code, proofs and tests go.

## Stet's parts

The page uses the starter's look, extra/data_table for every table, icons, and the widgets dialog, toasts, tabs, menus and combobox. The clerk's picker isn't a MultiSelect, since each pick becomes a priced row and not a chip. The question before a release is an AlertDialog of its own, since `dialog.confirm` has no room for a list. There are no uploads, since copies are collected at the counter.

## Putting it online

Stet's pages are experimental. The copy of Stet that built this desk leaves out its list of their known bugs, and its guides to deploying and backups. The Dockerfile and the backups below haven't been tried with this desk.

For a hosting service, run `stet release --verify --target x86_64-linux-gnu` and then `stet deploy docker`, which adds a Dockerfile and out/backup. Ship everything in out/, and give it these settings.
- HOST=0.0.0.0 serves other machines, and PORT is 8080 by default. HOSTS lists the names that people call it by, separated by commas, such as notes.example.com or a router's nas.lan or nas.fritz.box. The server refuses any other, apart from an address or a local name such as localhost.
- STET_BEHIND_PROXY=https says that a proxy in front of it handles TLS. With no proxy, as on a local network, set it to `none`. Passwords and cookies then travel unencrypted.
- DATA is the folder that it saves in, which has to be on a disk that lasts. After the first start, set DATA_THERE=1, so that it won't start empty if that disk is missing. Back it up with `out/backup --from FOLDER --to NEW_FOLDER`, and never with cp. Do that before upgrading from a build without page counts, since that build can't open what this one saves.
- ADMIN_EMAIL and ADMIN_PASSWORD add an admin. Use an address that's yours, since its mail can reset the password. If no admin can sign in, a new address adds another.
- SMTP is the mail relay's HOST:PORT, and SMTP_LOGIN is user:password@HOST if it needs a login. MAIL_FROM is the sender's address, and SITE_URL is where a mail's links lead.
