@import "stet/look";

@palette { color: #1f4e8c; gray: warm }

:root {
  --font-heading: Charter, "Bitstream Charter", "Iowan Old Style", "Sitka Text", Cambria, Georgia, serif;
  --font-size: 15px;
  --radius: 8px;
}

h1 { font-size: clamp(1.6rem, 1.2rem + 1.6vw, 2.4rem); line-height: 1.15; overflow-wrap: anywhere }
hgroup > p { max-width: 44rem }
.brand { font-family: var(--font-heading); font-size: 1.25rem }
.account-name { max-width: 10rem; overflow: hidden; text-overflow: ellipsis }

/* Signing in */
.sign-in-dialog { width: 26rem }
.sign-in-dialog .sign-in { padding: 0; border: 0; background: none; box-shadow: none }
.sign-in-dialog > .ghost { width: 100% }
.sign-in { width: 100%; max-width: 24rem; margin-inline: auto }
.signed-out { visibility: hidden }
.sign-in-again { width: 26rem; border: 0; background: none; box-shadow: none }
.sign-in-again[open] { display: grid; gap: 1rem }
.sign-in-again > .row { order: -1 }
.sign-in-again::backdrop { background: var(--background) }
fieldset[name=code] { display: contents }
