/* The column's width is given, or it would grow to hold every report in one row. */
.drawing {
  --line: color-mix(in srgb, var(--primary) 40%, var(--border));
  display: grid; grid-template-columns: minmax(0, 1fr); gap: 0; justify-items: center; align-content: start;
  min-height: 60dvh; padding: 1.5rem 0.5rem; overflow-wrap: anywhere;
  border: 1px solid var(--border); border-radius: calc(var(--radius) * 1.5);
  background: radial-gradient(var(--border) 1px, transparent 1px) 0 0 / 18px 18px, var(--muted);
}
ol, ul { margin: 0; padding: 0; list-style: none }
li { margin: 0 }
a { color: inherit; text-decoration: none }

.line-above li { display: grid; justify-items: center }
.line-above a { display: flex; align-items: center; gap: 0.75rem; padding: 0.3rem 0.9rem; border: 1px solid var(--line); border-radius: 1.125rem; background: var(--card) }
.line-above li::after, .stem::before, .stem::after { content: ""; width: 2px; height: 1rem; background: var(--line) }
.stem { display: grid; justify-items: center; margin: 0; font-size: 0.8rem; color: var(--muted-foreground) }

.leader, .report { border: 1px solid var(--border); border-radius: var(--radius); background: var(--card) }
.leader { display: grid; margin: 0; gap: 0.75rem; width: min(100%, 25rem); padding: 1rem 1.25rem; border-color: var(--primary); box-shadow: 0 4px 16px #0f234418 }
.leader .name { font-size: 1.2rem }

/* The frame shows that a card in a second row doesn't report to the one above it. */
.reports { display: grid; grid-template-columns: repeat(auto-fit, minmax(12.5rem, 1fr)); gap: 0.5rem; width: 100%; padding: 0.5rem; border: 2px solid var(--line); border-radius: 1.125rem; background: color-mix(in srgb, var(--primary) 7%, var(--muted)) }
.report > a { display: grid; gap: 0.5rem; padding: 0.75rem }
.report:has(> a:hover), .line-above a:hover { border-color: var(--primary) }
.members { padding: 0.35rem; border-top: 1px solid var(--border); font-size: 0.85rem }
.members a { display: flex; justify-content: space-between; align-items: center; gap: 0.35rem; padding: 0.25rem 0.4rem; border-radius: 0.35rem }
.members a:hover { background: var(--muted) }

.team { display: flex; align-items: center; gap: 0.5rem; font-size: 0.72rem; font-weight: 600; letter-spacing: 0.05em; text-transform: uppercase; color: var(--primary-text) }
.who { display: flex; align-items: center; gap: 0.6rem; line-height: 1.3 }
.named { display: flex; flex-wrap: wrap; align-items: center; gap: 0 0.4rem }
.badge { flex: none }
.head-count { display: inline-flex; flex: none; align-items: center; gap: 0.25rem; margin-inline-start: auto; font-size: 0.85rem; font-weight: 600; letter-spacing: 0; color: var(--muted-foreground) }
