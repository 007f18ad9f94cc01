@import "stet/look";

@palette { color: #5a3fd6; gray: warm }

:root {
  --radius: 0.8rem;
  --font-heading: ui-rounded, "SF Pro Rounded", "Nunito", var(--font-sans);
}

h1, h2, .brand { font-weight: 800 }
.brand svg { color: var(--primary-text) }
.short-form { max-width: 26rem }

/* Each person's color. White text can be read on all of them. */
.color-violet { --person: #7048e8 }
.color-orange { --person: #cc4a0a }
.color-teal { --person: #0b8080 }
.color-pink { --person: #cf2f73 }
.color-blue { --person: #1971c2 }
.color-green { --person: #2b8238 }
.color-gold { --person: #9a6f00 }
.color-brown { --person: #8a5a44 }
.portrait { flex: none; background: var(--person) !important; color: white !important; font-weight: 700 }

/* A row of radio buttons that are drawn as tiles. */
.picker { display: flex; flex-flow: row wrap; gap: 0.5rem }
.picker label { position: relative; display: grid; place-items: center; gap: 0; width: 2.4rem; height: 2.4rem; margin: 0; border-radius: 50% }
.picker input { position: absolute; inset: 0; width: 100%; height: 100%; margin: 0; opacity: 0; cursor: pointer }
.picker label:has(:checked) { outline: 2px solid var(--foreground); outline-offset: 2px }
.picker label:has(:focus-visible) { outline: 3px solid var(--ring) }
.swatch { background: var(--person) }

/* Signing in */
.sign-in { width: 100%; max-width: 24rem; margin-inline: auto }
.signed-out { visibility: hidden }
.sign-in-again { width: 26rem; border: 0; background: none; box-shadow: none }
.sign-in-again[open] { display: grid; gap: 1rem }
.sign-in-again > .row { order: -1 }
.sign-in-again::backdrop { background: var(--background) }
fieldset[name=code] { display: contents }
