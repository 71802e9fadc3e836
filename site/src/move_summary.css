.who { display: grid; grid-template-columns: auto 1fr auto; align-items: center; gap: 0.6rem; line-height: 1.3 }
h3 { margin: 0; font-size: 1rem }
h3 a { color: inherit; text-decoration: none }
h3 a:hover { text-decoration: underline }
.route { display: grid; grid-template-columns: 1fr auto 1fr; gap: 0.75rem; margin-block: 0.25rem; padding: 0.6rem 0.75rem; border-radius: var(--radius); background: var(--muted) }
.route :global(svg) { align-self: center; color: var(--primary-text) }
.stop { display: grid; align-content: start; line-height: 1.35 }
