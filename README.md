# Records Desk

A town's public records desk, written in Stet. A resident asks for records, and the clerk lists the matching documents with their pages and review minutes. The resident unticks what they don't need, watches the fee fall, and accepts it. A document that has been released to anyone costs only its copying, and goes on a public list. NOTES.md has the rules, and the open questions.

## Starting it

    ADMIN_EMAIL=you@example.com ADMIN_PASSWORD='a long password' stet run --watch

Open http://127.0.0.1:8081 and sign in. The admin can do a clerk's work, sets the rates under Fees, and invites clerks under People. Any admin can demote or disable another. No clerk may handle their own request, so to try the whole thing, join as a resident in a private window. `stet run` prints the mail, with the code to join. It needs Node 22.15 or later, and the tests need Chromium too.

To check a change, run `stet prove --thorough` and then `stet test --thorough --scripts`. After changing a saved type, run `stet accept`.

Start reading at share/pricing.stet, which has the prices, src/request.stet, which has a request's steps, and src/state.stet, which has the saved data and its rules. The screens are in site/src/.

## What's proved

These hold for every mutation, including any that's added later. The proofs take Stet's store and sign-in on trust.

- An accepted fee never rises, and nor does any charge in it.
- Nobody is charged review for a document that was released before they accepted. Every release is recorded, and the record is never removed.
- Only the requester can accept, and only the estimate that's on offer, at its prices. An estimate that differs from an earlier one has a new version.
- A resident changes no request but their own, and nothing in the catalog. Only an admin changes the rates.

These are proved of the function that does the job:

- Accepting goes through exactly when the version given is the one on offer, and the ticks are one or more of its documents. Nothing that's unticked is charged.
- Copying is the pages times the rate, and review is rounded down to a cent.
- The public list would be the same if the desk held no people, requests or notes. A clerk could still type a name into a title, and the form warns against that.

## What's only tested

- Changing a request's list, or correcting a document on it, takes its estimate back. The server also checks this on every save.
- No other route tells an outsider who asked, or what a note says. The compiler checks that only src/access.stet and the rules open those rows.
- No clerk handles their own request, and only an accepted document is released.
- A title can't be entered twice. The desk knows a document by its catalog entry, so one that's entered again under another title counts as new.
- Everything on the page, including that it sends the version and the ticks that it showed.
- The mail, and what happens in a race, a crash or a lost reply.

## Stet's parts

The page uses the starter's look, extra/data_table for every table, icons, and the widgets dialog, toasts, tabs, menus and combobox. The clerk's picker isn't a MultiSelect, since each pick becomes a priced row and not a chip. There are no uploads, since copies are collected at the counter.

## Putting it online
Stet's pages are experimental, and `stet doc KNOWN.pages` lists their known bugs.

For a hosting service, run `stet release --verify --target x86_64-linux-gnu` and then `stet deploy docker`, which adds a Dockerfile and out/backup. Ship everything in out/, and give it these settings. `stet doc DEPLOY BACKUPS` has the rest.
- HOST=0.0.0.0 serves other machines, and PORT is 8080 by default. HOSTS lists the names that people call it by, separated by commas, such as notes.example.com or a router's nas.lan or nas.fritz.box. The server refuses any other, apart from an address or a local name such as localhost.
- STET_BEHIND_PROXY=https says that a proxy in front of it handles TLS. With no proxy, as on a local network, set it to `none`. Passwords and cookies then travel unencrypted.
- DATA is the folder that it saves in, which has to be on a disk that lasts. After the first start, set DATA_THERE=1, so that it won't start empty if that disk is missing. Back it up with `out/backup --from FOLDER --to NEW_FOLDER`, and never with cp.
- ADMIN_EMAIL and ADMIN_PASSWORD add an admin. Use an address that's yours, since its mail can reset the password. If no admin can sign in, a new address adds another.
- SMTP is the mail relay's HOST:PORT, and SMTP_LOGIN is user:password@HOST if it needs a login. MAIL_FROM is the sender's address, and SITE_URL is where a mail's links lead.
