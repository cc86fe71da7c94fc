@import "stet/look";

@palette { color: #1f4e8c; gray: warm }

:root {
  --font-heading: Charter, "Bitstream Charter", "Iowan Old Style", "Sitka Text", Cambria, Georgia, "Liberation Serif", serif;
  --font-size: 15px;
  --radius: 8px;
}

h1 { font-size: clamp(1.6rem, 1.2rem + 1.6vw, 2.4rem); line-height: 1.15; overflow-wrap: anywhere }
hgroup > p { max-width: 44rem }
main > hgroup, main > .stats { margin-bottom: 1.75rem }
dialog > h2 { font: 700 1.25rem / 1.25 var(--font-heading); overflow-wrap: anywhere }
.brand { font-family: var(--font-heading); font-size: 1.25rem }
.account-name { max-width: 10rem; overflow: hidden; text-overflow: ellipsis }

/* This keeps toasts clear of the nav, which is along the bottom on a phone. */
.toasts { --toasts-inset: auto 1rem 4.5rem auto }

.eyebrow {
  display: flex;
  align-items: center;
  gap: 0.4rem;
  color: var(--primary-text);
  font-size: 0.75rem;
  font-weight: 600;
  letter-spacing: 0.06em;
  text-transform: uppercase;
}

/* A main column and a narrow one. On a phone, the private note moves to the top. */
.with-aside { display: grid; grid-template-columns: minmax(0, 1fr); align-items: start; gap: 1.5rem }
.with-aside > aside { display: contents }
.with-aside > aside > section { --gap: 0.75rem; margin: 0 }
.with-aside > aside > section > :is(h2, p) { margin: 0 }
.with-aside > aside > section > h2 { font: 700 1.25rem / 1.25 var(--font-heading) }
.with-aside .private-note { order: -1 }

@media (min-width: 60rem) {
  .with-aside { grid-template-columns: minmax(0, 1fr) 21rem }
  .with-aside > aside { display: grid; gap: 1.5rem }
}

/* A list of suggestions */
.sheet { margin: 0; padding: 0; border: 1px solid var(--border); border-radius: var(--radius); background: var(--card); list-style: none }
.sheet > li { display: flex; flex-wrap: wrap; align-items: center; gap: 0.6rem 1.25rem; padding: 1rem 1.25rem }
.sheet > li + li { border-top: 1px solid var(--border) }

/* The districts' colors */
.tint-0 { --tint: #767b83 }
.tint-1 { --tint: #b5651d }
.tint-2 { --tint: #1b8578 }
.tint-3 { --tint: #3572c0 }
.tint-4 { --tint: #b8508a }
.tint-5 { --tint: #66802a }
.tint-6 { --tint: #8a5bb8 }
.tint-7 { --tint: #c24d42 }
.tint-8 { --tint: #937410 }

/* Signing in */
.sign-in-dialog { width: 26rem }
.sign-in-dialog .sign-in { padding: 0; border: 0; background: none; box-shadow: none }
.sign-in button, .sign-in-dialog > .ghost { width: 100% }
.sign-in { width: 100%; max-width: 24rem; margin-inline: auto }
.signed-out { visibility: hidden }
.sign-in-again { width: 26rem; border: 0; background: none; box-shadow: none }
.sign-in-again[open] { display: grid; gap: 1rem }
.sign-in-again > .row { order: -1 }
.sign-in-again::backdrop { background: var(--background) }
fieldset[name=code] { display: contents }
