@import "stet/look";

/* Fired clay, on the warm grays of Devonian limestone. */
@palette { color: #b4501e; gray: warm }

:root { --font-heading: "Iowan Old Style", "Palatino Linotype", Georgia, serif }

.trilobite { color: var(--primary-text) }
.brand .trilobite { width: 1.75rem; height: 1.75rem }
.brand { font-family: var(--font-heading); font-size: 1.1rem }
.account-link { color: inherit; text-decoration: none }

.doorway { padding-top: 8vh }
.doorway > .trilobite { width: 6rem; height: 6rem; margin-inline: auto }
.sign-in { width: 100%; max-width: 24rem; margin-inline: auto }
.signed-out { visibility: hidden }
.sign-in-again { width: 26rem; border: 0; background: none; box-shadow: none }
.sign-in-again[open] { display: grid; gap: 1rem }
.sign-in-again > .row { order: -1 }
.sign-in-again::backdrop { background: var(--background) }
fieldset[name=code] { display: contents }

.side-by-side { display: grid; grid-auto-flow: column; grid-auto-columns: 1fr; gap: 0.75rem }
