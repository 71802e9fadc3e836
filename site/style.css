@import "stet/look";

/* The build works out the page's colors from this one. `stet doc PAGE-PARTS.look` has the other settings, and the classes. */
@palette { color: #2f5d9e }

:root { --radius: 0.625rem }

.sign-in { width: calc(100% - 2rem); max-width: 24rem; margin: 12vh auto 0 }
.sign-in h1 { display: flex; align-items: center; gap: 0.5rem; color: var(--primary-text) }
.sign-in-again .sign-in { margin-top: 0 }
.signed-out { visibility: hidden }
.sign-in-again { width: 26rem; border: 0; background: none; box-shadow: none }
.sign-in-again[open] { display: grid; gap: 1rem }
.sign-in-again > .row { order: -1 }
.sign-in-again::backdrop { background: var(--background) }
fieldset[name=code] { display: contents }

dialog:not(.sign-in-again) { width: 30rem }
dialog.broad { width: 44rem }
textarea.rows { height: 14rem; field-sizing: fixed; font-family: ui-monospace, monospace; font-size: 0.85rem }
.empty > .row { justify-content: center; margin-top: 1rem }
.alert { max-width: none }
.alert > .row { flex: 1 }
.tight { --gap: 0.375rem }

/* These may hold a name, which can be one word of 100 letters. */
.alert, [role=alert], hgroup, dialog, .floating-panel { overflow-wrap: anywhere }
[role=option] { white-space: normal; padding-block: 0.25rem }

/* The user's name gets whatever room is left in the top bar. */
.account { flex: 1 1 0; min-width: 3.5rem; justify-content: end }
.account > button { max-width: 100% }
.account .wide-only { overflow: hidden; text-overflow: ellipsis }

/* A move's card, on the plan and among a manager's conversations. */
.moves { display: grid; grid-template-columns: repeat(auto-fill, minmax(min(100%, var(--card-width, 19rem)), 1fr)); gap: 0.875rem; margin: 0; padding: 0; list-style: none }
.move { display: flex; flex-direction: column; gap: 0.5rem; margin: 0; padding: 1rem; overflow-wrap: anywhere }
.move > footer { margin-top: auto; padding-top: 0.25rem }
.fact { display: flex; gap: 0.5rem; margin: 0; font-size: 0.85rem }
.fact svg { flex: none; margin-top: 0.15em; opacity: 0.7 }
.move details { padding: 0; border: 0; font-size: 0.85rem; white-space: pre-wrap }
.move summary { padding: 0; min-height: 0; font-weight: 400; color: var(--muted-foreground) }
