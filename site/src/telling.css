.step { padding-top: 0.5rem; border-top: 1px solid var(--border) }
h4 { min-width: 0; margin: 0; font-size: 0.9rem }
