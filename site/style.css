@import "stet/look";

@palette { color: #1f4e79; gray: warm }

:root {
  --radius: 6px;
  --font-heading: "Iowan Old Style", Charter, Georgia, "Noto Serif", serif;
}

h1, h2 { overflow-wrap: anywhere }
.account-name { max-width: 12rem; overflow: hidden; text-overflow: ellipsis }
.single-form { width: 100%; max-width: 40rem }
.field-row { display: grid; grid-template-columns: repeat(auto-fit, minmax(8rem, 1fr)); gap: 1rem }
.promises { display: grid; gap: .5rem; margin: 0; padding: 0; list-style: none }
.promises li { display: flex; gap: .5rem }
.promises svg { flex: none; margin-top: .2em; color: var(--success) }

/* The front page */
.welcome {
  display: grid;
  grid-template-columns: repeat(auto-fit, minmax(min(20rem, 100%), 1fr));
  gap: 1.5rem 4rem;
  align-items: center;
  padding: clamp(1.25rem, 3.5vw, 2.5rem);
  border-radius: calc(var(--radius) * 2);
  background: var(--selected);
}
.welcome h1 { font-size: clamp(1.8rem, 3.5vw, 2.6rem); line-height: 1.1 }
.welcome .button { align-self: start; justify-self: start; padding: .7rem 1.25rem }
.welcome + *, .columns + form { margin-top: 2rem }
.welcome p { font-size: 1.1rem }
.welcome ol { display: grid; gap: 1rem; margin: 0; padding: 0; list-style: none; counter-reset: step }
.welcome li { display: grid; grid-template-columns: auto 1fr; gap: 0 1rem; margin: 0; counter-increment: step }
.welcome li::before {
  content: counter(step);
  grid-row: span 2;
  width: 2.25rem;
  height: 2.25rem;
  border: 1px solid;
  border-radius: 50%;
  color: var(--primary-text);
  font: 600 1.1rem / 2.15rem var(--font-heading);
  text-align: center;
}

/* Requests */
.requests { display: grid; gap: .75rem; margin: 0; padding: 0; list-style: none }
.requests a { display: flex; flex-wrap: wrap; align-items: center; gap: .5rem 1rem; color: inherit; text-decoration: none }
.requests a:hover { border-color: var(--ring) }
.requests a > div { flex: 1 1 18rem }
.day { width: auto }
.picker { flex: 1 1 16rem }
.picker input { width: 100% }
.written { white-space: pre-wrap; overflow-wrap: anywhere }
.asked { max-width: 48rem; padding-inline-start: 1rem; border-inline-start: 3px solid var(--border) }

.history { margin: 1.25rem 0 0; padding: 0; list-style: none }
.history li { position: relative; display: grid; margin: 0 .3rem; padding: 0 1.1rem .8rem; border-inline-start: 1px solid var(--border); overflow-wrap: anywhere }
.history li:last-child { border-color: transparent }
.history li > * { translate: 0 -.35rem }
.history li::before { content: ""; position: absolute; inset-inline-start: -5px; width: 9px; height: 9px; border-radius: 50%; background: var(--input) }
.history li:last-child::before { background: var(--primary) }

/* A list of prices, and the fee beside it */
.with-fee { display: grid; grid-template-columns: minmax(0, 1fr) 19rem; gap: 1.5rem 2rem; align-items: start }
p + .with-fee { margin-top: 1.75rem }
.fee-card > button, .fee-card > .for-clerk > button { width: 100% }
.fee-card { position: sticky; top: 5rem; border-top: 4px solid var(--primary); background: var(--muted) }
.fee output { font: 600 2.5rem / 1.2 var(--font-heading); font-variant-numeric: lining-nums tabular-nums }
.fee-card dl { display: grid; gap: .6rem; margin: 0; padding-block: .9rem; border-block: 1px dashed var(--input) }
.fee-card dl > div { display: flex; justify-content: space-between; gap: 1rem }
.fee-card dt { display: grid; color: var(--foreground) }
.fee-card dt small { color: var(--muted-foreground) }
.fee-card dd { margin: 0; font-variant-numeric: tabular-nums }
.fee-card .balance > :last-child { font-weight: 600 }
.money-form .field-row { grid-template-columns: 1fr 1fr; gap: .75rem }
.money-form input, .money-form button { width: 100% }
.entries small { display: block }
.entries del { color: var(--muted-foreground) }
td.price { font-weight: 600 }
.tick { display: flex; align-items: center; gap: .8rem; cursor: pointer }
.items tr:has(.tick input:not(:checked)) td { color: var(--muted-foreground) }
.items tr:has(.tick input:not(:checked)) td.price { text-decoration: line-through }
.item-buttons { --gap: .25rem }
.running-fee { display: none }
.with-buttons { display: flex; align-items: center; gap: .25rem }
.with-buttons .document { flex: 1 }

/* Beside a long list, the card's last buttons would otherwise stay below the window. */
@media screen and (width > 60rem) {
  .fee-card { max-height: calc(100dvh - 6rem); overflow-y: auto }
}

@media (max-width: 60rem) {
  .with-fee { grid-template-columns: minmax(0, 1fr) }
  .running-fee {
    position: sticky;
    bottom: 4.25rem;
    z-index: 1;
    display: flex;
    align-items: center;
    justify-content: space-between;
    padding: .5rem 1rem;
    border-radius: var(--radius);
    background: var(--primary);
    color: var(--primary-foreground);
  }
  .running-fee strong { font-size: 1.25rem }
}

/* A document in a table */
.document { display: grid; gap: .2rem; justify-items: start; padding-block: .3rem; overflow-wrap: anywhere }
td.wrap { overflow-wrap: anywhere }
td .title { font-weight: 600 }
.document small { font-weight: 400 }
.private-note {
  display: flex;
  gap: .35rem;
  padding: .15rem .45rem;
  border-radius: var(--radius);
  background: var(--warning-soft);
  color: var(--foreground);
  white-space: pre-wrap;
}
.private-note svg { flex: none; width: 1em; height: 1em; margin-top: .2em; color: var(--warning) }

/* The question before a release. Only its list scrolls, so that the buttons stay in view. */
dialog[open]:has(> .retitled) { display: flex; flex-direction: column }
.retitled { min-height: 4rem; margin: 0; padding: .25rem .75rem; overflow-y: auto; border-radius: var(--radius); background: var(--warning-soft); list-style: none }
.retitled li { display: grid; margin: 0; padding-block: .5rem; overflow-wrap: anywhere }
.retitled li + li { border-top: 1px solid var(--border) }

/* A clerk's printout of an order is for the requester. */
.for-clerk { display: contents }

@media print {
  .for-clerk { display: none }

  /* These are the layout's. The look would print an open question in place of the receipt. */
  header:has(~ main .for-clerk) > .row, dialog:has(~ div .for-clerk) { display: none }

  /* No line of the receipt or the history is split between two sheets. */
  .with-fee:has(.for-clerk) tr, .for-clerk ~ section .history li { break-inside: avoid }
  .for-clerk ~ section .history li > * { translate: none }
}

/* Signing in */
.sign-in { width: 100%; max-width: 24rem; margin-inline: auto }
.signed-out { visibility: hidden }
.sign-in-again { width: 26rem; border: 0; background: none; box-shadow: none }
.sign-in-again[open] { display: grid; gap: 1rem }
.sign-in-again > .row { order: -1 }
.sign-in-again::backdrop { background: var(--background) }
fieldset[name=code] { display: contents }
