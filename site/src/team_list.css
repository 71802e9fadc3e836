/* Long names wrap, so that the list never scrolls sideways. */
.team-list { max-height: 24rem; margin: 0; padding: 0; font-size: 0.9rem }
.team-list :global(table) { width: 100%; min-width: 0; table-layout: fixed }
.team-list :global(thead) { display: none }
.team-list :global(td) { height: auto; padding: 0.375rem 0.5rem }
.team-list :global(td *) { white-space: normal }
.team-list :global(td button) { max-width: 100%; height: auto; text-align: start }
.team-list :global(td button svg) { flex: none; opacity: 1; visibility: visible }
.team-list :global(.table-count) { flex: none }
.member { display: flex; align-items: center; gap: 0.5rem }
.person { display: flex; flex: 1; flex-wrap: wrap; align-items: center; gap: 0 0.5rem; min-width: 0 }
.person :global(small) { flex-basis: 100% }
.note { color: var(--primary-text); font-weight: 500 }
.buttons { display: grid; flex: none; gap: 0.25rem }
