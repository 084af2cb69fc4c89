@import "stet/look";

@palette { color: #7b3f68; gray: warm }

:root {
  --font-heading: "Iowan Old Style", "Palatino Linotype", Palatino, Georgia, "Liberation Serif", serif;
  --font-size: 16px;
  --radius: 0.75rem;
}

.brand { font-family: var(--font-heading); font-size: 1.2rem }

.roomy { --gap: 1.5rem }
.roomy > * { --gap: 1rem }
.aside { align-content: start; justify-items: start; align-items: start }

.topic { display: flex; align-items: center; gap: 0.5rem; font-size: 1.35rem }
.topic svg { color: var(--primary-text) }

header.resident { justify-content: start; flex-wrap: nowrap; align-items: center; gap: 1rem }
header.resident .avatar { width: 3.5rem; height: 3.5rem; font-size: 1.25rem }

/* Signing in */

.sign-in { width: 100%; max-width: 24rem; margin-inline: auto }
.signed-out { visibility: hidden }
.sign-in-again { width: 26rem; border: 0; background: none; box-shadow: none }
.sign-in-again[open] { display: grid; gap: 1rem }
.sign-in-again > .row { order: -1 }
.sign-in-again::backdrop { background: var(--background) }
fieldset[name=code] { display: contents }
