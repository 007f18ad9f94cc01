@import "stet/look";

@palette { color: #5a3fd6; gray: warm }

:root {
  --dare: #ffc933; /* Anything to do with a challenge is yellow. */
  --dare-wash: color-mix(in oklab, var(--dare) 16%, transparent);
  --radius: 0.7rem;
  --font-size: 0.9375rem;
  --spacing: 4.5px;
  --font-heading: ui-rounded, "SF Pro Rounded", "Nunito", var(--font-sans);
}

h1, h2, .brand { font-weight: 800 }
main.flow > section { padding-top: 0.5rem; border-top: 0 }
button.dare { border-color: transparent; background: var(--dare); color: #2b2100; font-weight: 700 }
button.dare:hover { background: color-mix(in oklab, var(--dare) 88%, black) }
.short-form { max-width: 26rem }

/* Each person's color. White text can be read on all of them. */
.color-violet { --person: #7048e8 }
.color-orange { --person: #cc4a0a }
.color-teal { --person: #0b8080 }
.color-pink { --person: #cf2f73 }
.color-blue { --person: #1971c2 }
.color-green { --person: #2b8238 }
.color-gold { --person: #9a6f00 }
.color-brown { --person: #8a5a44 }
.portrait { flex: none; background: var(--person) !important; color: white !important; font-weight: 700 }

.name-tag { display: inline-flex; align-items: center; gap: 0.5rem; min-width: 0; font-weight: 600 }
.name-tag .portrait { width: 1.6rem; height: 1.6rem; font-size: 0.75rem }

.chore-icon {
  display: grid;
  flex: none;
  place-items: center;
  width: 2.6rem;
  height: 2.6rem;
  border-radius: 0.75rem;
  background: color-mix(in oklab, var(--person, var(--primary)) 14%, transparent);
  color: color-mix(in oklab, var(--person, var(--primary)) 75%, var(--foreground));
}

.chore-icon svg { width: 1.3rem; height: 1.3rem }

/* Cards in a grid, each with a heading and a foot. */
.tiles { display: grid; margin: 0; grid-template-columns: repeat(auto-fill, minmax(min(18rem, 100%), 1fr)); gap: 0.75rem; padding: 0; list-style: none }
.tiles:has(.pending) { align-items: start }
.tiles:empty { display: none }
.tile { display: flex; flex-direction: column; gap: 0.75rem; margin: 0; padding: 1rem; overflow-wrap: anywhere }
.tile > .foot { margin-top: auto }
.tile > .badge { align-self: start }
.heading { display: flex; align-items: center; gap: 0.75rem }
.heading > div { flex: 1; min-width: 0 }
.heading h3 { margin: 0; font-size: 1.05rem; font-weight: 700 }
.heading small { color: var(--muted-foreground) }

.figure { font-family: var(--font-heading); font-size: 1.6rem; font-weight: 800; line-height: 1; white-space: nowrap }
.figure small { display: inline; color: var(--muted-foreground); font-size: 0.8rem; font-weight: 600 }
.group > h2, .group > .row, .group > .row > h2 { margin: 0 }
.group { display: grid; gap: 0.75rem; align-content: start }

dialog.question { width: 36rem }
dialog.roomy { width: 40rem }
.field-pair { display: grid; grid-template-columns: repeat(auto-fit, minmax(12rem, 1fr)); gap: 1rem; align-items: start }

/* A row of radio buttons that are drawn as tiles. */
.picker { display: flex; flex-flow: row wrap; gap: 0.5rem }
.picker label { position: relative; display: grid; place-items: center; gap: 0; width: 2.4rem; height: 2.4rem; margin: 0; border-radius: 50% }
.picker svg { position: absolute; inset: 0; margin: auto; pointer-events: none }
.picker input { position: absolute; inset: 0; width: 100%; height: 100%; margin: 0; opacity: 0; cursor: pointer }
.picker label:has(:checked) { outline: 2px solid var(--foreground); outline-offset: 2px }
.picker label:has(:focus-visible) { outline: 3px solid var(--ring) }
.swatch { background: var(--person) }

/* Signing in */
.sign-in { width: 100%; max-width: 24rem; margin-inline: auto }
.sign-in button { width: 100% }
.signed-out { visibility: hidden }
.sign-in-again { width: 26rem; border: 0; background: none; box-shadow: none }
.sign-in-again[open] { display: grid; gap: 1rem }
.sign-in-again > .row { order: -1 }
.sign-in-again::backdrop { background: var(--background) }
fieldset[name=code] { display: contents }
