# Reviews

## 2027-01-08, at 4b9e8a5

Two bugs, both small. I found no lost data, leak or panic, and the books added up in every case.

### What I tried
- **The page, in scenes:** odd amounts and counts, in English, German and Arabic. Double presses, lost replies, reloads and full storage. A revision, a payment, a count or a demotion while someone's form was open. Titles with markup or URL characters, five time zones, and a clerk changing accounts above their rank.
- **The page, in Chromium:** scrolling and printing orders of 20 to 300 documents, a phone's width, and the keyboard in the dialogs and the takings' date.
- **The built server:** eight callers paying, refunding, voiding and counting at once, through three `kill -9`s. All 1,135 acknowledged entries were kept, and the takings matched. An order of 3,000 documents with the longest titles and notes was released in 0.2 s. With its log cut in half, the server refused to start, and said why.

### Bugs

**1. Some typesetting makes a released document count as new, so its review is charged again.**
- Input: enter "Permit for 12 1/2 Elm Street" (20 pages, 30 minutes), and release it to Ann. On Bo's request, type "Permit for 12 ½ Elm Street" in the picker, and then enter it under New document.
- Right answer: the picker offers the released entry, the new one is refused, and Bo pays $5.00. NOTES.md says that typesetting makes no difference to a title, "so that a released one isn't entered again as new". Word processors turn 1/2 into ½ by themselves.
- What it did: the picker offered nothing, and the entry was added with no warning. Bo accepted $20.00, of which $15.00 is review. After his release, the public list had both titles.
- The same happens for "Emails -- March 2026" and then "Emails — March 2026", though the picker does offer that one, and for "Mayor's calendar" and then "Mayor´s calendar" (U+00B4). "Mayor’s calendar" is rightly refused.

**2. A document that a revision adds starts out unticked, if it was unticked in an earlier estimate.**
- Input: estimate 1 has Contract ($20.00) and Emails ($148.00), and Ann unticks Emails. Cleo removes Emails and sends estimate 2, which Ann opens. Cleo then adds Emails and Invoice ($3.25), and sends estimate 3.
- Right answer: all three are ticked, at $171.25. NOTES.md says that "a document that a revision adds starts out ticked".
- What it did: Invoice was ticked and Emails wasn't, at $23.25. The screen shows that truly, so the owner may prefer to change the sentence.

### For the owner to decide
I saw each of these happen. All but the second are named in README.md or NOTES.md.
1. **A mistyped count can't be mended.** Ann has paid $168.00 and collected. Cleo types 15 for Emails, and then the true 150. The fee stays at $118.75, not $152.50, and the desk says to refund $49.25, not $15.50. The right fee is still below the one that she accepted. This is the open question in NOTES.md.
2. **A clerk with a second account can handle their own request.** Anyone may join, so Dev asked from a second address. As a clerk he estimated it, waived the review and counted 1 page, which took Emails from $148.00 to $0.25. The history doesn't say which clerk counts, waives or releases.
3. **A clerk can lower their own fee by retitling.** Dev renamed Emails, gave its title to the released Invoice, and asked for it. Cleo's worksheet showed no mark, and he accepted $0.75 in place of $148.00. The public list then said that Emails had been released.
4. **A returned check can't be recorded truly after a refund.** Ann pays $20.00 by check, a count lowers the fee to $18.00, and she's refunded $2.00 in cash. The check's void is refused. Voiding the refund first leaves $18.00 due, though the town is out $20.00, and the cash takings are $2.00 above the till. Counts make such small refunds more likely.
5. **The public list can tell who asked.** "Police report on Ann Lee" went public under that title, and a resident who had the list open saw it appear together with the rest of her order.
6. **One mailbox can get round the 100 requests a day.** ann@ and ann+2@ are separate accounts, each with its own limit, and no request is ever removed.
7. **A past day's takings change if the server's clock is set back into it.** A later payment took a finished day from $5.00 to $10.00.

## 2027-01-08, a second review, at 296c3c8

One small bug. I found no lost data, leak, panic or wrong charge. I looked where the review above didn't, and haven't repeated its findings, which still stand.

### What I tried
- **Upgrades:** desks saved by three earlier builds (c8fa33f, 7e65955 and d5eac97), with offers, half-filled orders and ended requests. Each opened as NOTES.md says. Going back to the old build was refused and harmed nothing, and so was a second server on one folder.
- **A very old desk:** 33,000 released documents and 16,000 finished requests. The server started in 0.9 s, and the public list, the catalog, the Finished tray and the takings each drew in under a second.
- **Accounts:** expired and repeated invitations, joining while invited, guessing a password, a resident's address as ADMIN_EMAIL, disabling or demoting a clerk with a request open, and Back after signing out.
- **Mail and the disk:** a relay that's down or stalled, a restart with mail waiting, missing mail settings, and a full or failing disk during a payment.
- **The page:** two clerks editing one document, the search boxes and the picker, the takings left open past midnight, and Back with a dialog open. In Chromium, pressing and typing before the script has loaded, double clicks on Remove and on a role, a slow picker, and Tab and open dialogs in a list of 120.
- **Not tried:** backups and the Dockerfile, since this copy of Stet can't run `stet deploy docker`.

### Bugs

**1. A tray's search doesn't find a fee as it's shown.**
- Input: Ann accepts Contract and Emails ($168.00), pays $110.00, and both are released. In At the counter, her row reads "$168.00" and "$58.00 due". Search for "168.00", "$168" or "58.00", as a clerk might with a check in hand.
- Right answer: her row, since it shows that text. Her name, the status and the date all find it.
- What it did: "No results" each time. "16800", which is nowhere on the screen, does find it.

### For the owner to decide
I saw each of these happen, and the first matters most.
1. **In a long order, a changed title can go public unread.** In an order of 120, I retitled the 101st document "Police report on Ann Lee", and then opened the order. "Release all that remain" asked only "Release 119 documents?", and that title went on the public list. NOTES.md says that the clerk is shown it, but the warning is only in the document's own row. Just 18 rows were drawn, so the browser's Find missed it too. A worksheet's marks have a line on the fee card for this reason, and changed titles have none.
2. **A worksheet is silent about a returned deposit.** Ann accepts both documents, and pays the $110.00 deposit by check. Emails is released, and the check is voided. With Contract pending she's "Deposit due", so her next worksheet says nothing of the $168.00. She asks for Emails again, pays $53.00 and collects it, and its $95.00 of review is never paid. NOTES.md counts only "Payment due" requests.
3. **One person can pay twice for one review.** Ann accepts Contract on two requests before it's released, and each costs $20.00. After the first release, the second says "Since released to someone else", though it went to her. NOTES.md speaks only of two people.
4. **An abandoned order never leaves At the counter.** Contract is released, and Ann never comes. It can't be closed or withheld, and a waiver and a count of 1 still leave $0.25 due. Only a false payment and collection would clear it.
5. **A clerk's printout has the private notes.** Printing Ann's order from the clerk's page, as for a paper receipt, keeps Contract's note, "Box 14". Only Ann's own page is safe to hand her.
6. **Mail is dropped after three days, and no clerk is told.** With the relay down for 73 hours, "Your estimate is ready" never went out, even once it was back. The worksheet still said "Sent to the requester". An estimate doesn't expire, so each side would wait for the other.
