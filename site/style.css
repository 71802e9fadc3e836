@import "stet/look";

/* The build works out the page's colors from this one. `stet doc PAGE-PARTS.look` has the other settings, and the classes. */
@palette { color: #2f5d9e }

:root { --radius: 0.625rem }

.sign-in { width: 100%; max-width: 24rem; margin: 12vh auto 0 }
.sign-in h1 { display: flex; align-items: center; gap: 0.5rem; color: var(--primary-text) }
.sign-in-again .sign-in { margin-top: 0 }
.signed-out { visibility: hidden }
.sign-in-again { width: 26rem; border: 0; background: none; box-shadow: none }
.sign-in-again[open] { display: grid; gap: 1rem }
.sign-in-again > .row { order: -1 }
.sign-in-again::backdrop { background: var(--background) }
fieldset[name=code] { display: contents }

dialog:not(.sign-in-again) { width: 30rem }
dialog.broad { width: 44rem }
textarea.rows { height: 14rem; field-sizing: fixed; font-family: ui-monospace, monospace; font-size: 0.85rem }
.tight { --gap: 0.375rem }
