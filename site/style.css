@import "stet/look";

@palette { color: #5a3fd6; gray: warm }

:root {
  --radius: 0.8rem;
  --font-heading: ui-rounded, "SF Pro Rounded", "Nunito", var(--font-sans);
}

h1, h2, .brand { font-weight: 800 }
.brand svg { color: var(--primary-text) }
.short-form { max-width: 26rem }

/* Signing in */
.sign-in { width: 100%; max-width: 24rem; margin-inline: auto }
.signed-out { visibility: hidden }
.sign-in-again { width: 26rem; border: 0; background: none; box-shadow: none }
.sign-in-again[open] { display: grid; gap: 1rem }
.sign-in-again > .row { order: -1 }
.sign-in-again::backdrop { background: var(--background) }
fieldset[name=code] { display: contents }
