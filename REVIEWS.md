# Reviews

## 2027-01-08, at 4b9e8a5

Two bugs, both small. I found no lost data, leak or panic, and the books added up in every case.

### What I tried
- **The page, in scenes:** odd amounts and counts, in English, German and Arabic. Double presses, lost replies, reloads and full storage. A revision, a payment, a count or a demotion while someone's form was open. Titles with markup or URL characters, five time zones, and a clerk changing accounts above their rank.
- **The page, in Chromium:** scrolling and printing orders of 20 to 300 documents, a phone's width, and the keyboard in the dialogs and the takings' date.
- **The built server:** eight callers paying, refunding, voiding and counting at once, through three `kill -9`s. All 1,135 acknowledged entries were kept, and the takings matched. An order of 3,000 documents with the longest titles and notes was released in 0.2 s. With its log cut in half, the server refused to start, and said why.

### Bugs

**1. Some typesetting makes a released document count as new, so its review is charged again.**
- Input: enter "Permit for 12 1/2 Elm Street" (20 pages, 30 minutes), and release it to Ann. On Bo's request, type "Permit for 12 ½ Elm Street" in the picker, and then enter it under New document.
- Right answer: the picker offers the released entry, the new one is refused, and Bo pays $5.00. NOTES.md says that typesetting makes no difference to a title, "so that a released one isn't entered again as new". Word processors turn 1/2 into ½ by themselves.
- What it did: the picker offered nothing, and the entry was added with no warning. Bo accepted $20.00, of which $15.00 is review. After his release, the public list had both titles.
- The same happens for "Emails -- March 2026" and then "Emails — March 2026", though the picker does offer that one, and for "Mayor's calendar" and then "Mayor´s calendar" (U+00B4). "Mayor’s calendar" is rightly refused.

**2. A document that a revision adds starts out unticked, if it was unticked in an earlier estimate.**
- Input: estimate 1 has Contract ($20.00) and Emails ($148.00), and Ann unticks Emails. Cleo removes Emails and sends estimate 2, which Ann opens. Cleo then adds Emails and Invoice ($3.25), and sends estimate 3.
- Right answer: all three are ticked, at $171.25. NOTES.md says that "a document that a revision adds starts out ticked".
- What it did: Invoice was ticked and Emails wasn't, at $23.25. The screen shows that truly, so the owner may prefer to change the sentence.

### For the owner to decide
I saw each of these happen. All but the second are named in README.md or NOTES.md.
1. **A mistyped count can't be mended.** Ann has paid $168.00 and collected. Cleo types 15 for Emails, and then the true 150. The fee stays at $118.75, not $152.50, and the desk says to refund $49.25, not $15.50. The right fee is still below the one that she accepted. This is the open question in NOTES.md.
2. **A clerk with a second account can handle their own request.** Anyone may join, so Dev asked from a second address. As a clerk he estimated it, waived the review and counted 1 page, which took Emails from $148.00 to $0.25. The history doesn't say which clerk counts, waives or releases.
3. **A clerk can lower their own fee by retitling.** Dev renamed Emails, gave its title to the released Invoice, and asked for it. Cleo's worksheet showed no mark, and he accepted $0.75 in place of $148.00. The public list then said that Emails had been released.
4. **A returned check can't be recorded truly after a refund.** Ann pays $20.00 by check, a count lowers the fee to $18.00, and she's refunded $2.00 in cash. The check's void is refused. Voiding the refund first leaves $18.00 due, though the town is out $20.00, and the cash takings are $2.00 above the till. Counts make such small refunds more likely.
5. **The public list can tell who asked.** "Police report on Ann Lee" went public under that title, and a resident who had the list open saw it appear together with the rest of her order.
6. **One mailbox can get round the 100 requests a day.** ann@ and ann+2@ are separate accounts, each with its own limit, and no request is ever removed.
7. **A past day's takings change if the server's clock is set back into it.** A later payment took a finished day from $5.00 to $10.00.
