@import "stet/look";

@palette { color: #1f4e79; gray: warm }

:root {
  --radius: 6px;
  --font-heading: "Iowan Old Style", Charter, Georgia, "Noto Serif", serif;
}

h1, h2 { overflow-wrap: anywhere }
.account-name { max-width: 12rem; overflow: hidden; text-overflow: ellipsis }
.single-form { width: 100%; max-width: 40rem }
.field-row { display: grid; grid-template-columns: repeat(auto-fit, minmax(8rem, 1fr)); gap: 1rem }
.promises { display: grid; gap: .5rem; margin: 0; padding: 0; list-style: none }
.promises li { display: flex; gap: .5rem }
.promises svg { flex: none; margin-top: .2em; color: var(--success) }

/* A document in a table */
.document { display: grid; gap: .2rem; justify-items: start; padding-block: .3rem; overflow-wrap: anywhere }
.document .title { font-weight: 600 }
.document small { font-weight: 400 }
.private-note {
  display: flex;
  gap: .35rem;
  padding: .15rem .45rem;
  border-radius: var(--radius);
  background: var(--warning-soft);
  color: var(--foreground);
  white-space: pre-wrap;
}
.private-note svg { flex: none; width: 1em; height: 1em; margin-top: .2em; color: var(--warning) }

/* Signing in */
.sign-in { width: 100%; max-width: 24rem; margin-inline: auto }
.signed-out { visibility: hidden }
.sign-in-again { width: 26rem; border: 0; background: none; box-shadow: none }
.sign-in-again[open] { display: grid; gap: 1rem }
.sign-in-again > .row { order: -1 }
.sign-in-again::backdrop { background: var(--background) }
fieldset[name=code] { display: contents }
