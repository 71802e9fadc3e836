.wave { display: grid; grid-template-columns: 2.25rem minmax(0, 1fr); gap: 0.75rem 1rem; padding-top: 1.25rem }
.wave::before { content: ""; grid-area: 2 / 1; justify-self: center; width: 2px; background: var(--border) }
.marker { display: grid; place-items: center; align-self: center; aspect-ratio: 1; border: 2px solid var(--border); border-radius: 50%; font-weight: 700; color: var(--muted-foreground) }
.current .marker { border-color: var(--primary); background: var(--primary); color: var(--primary-foreground); box-shadow: 0 0 0 5px color-mix(in srgb, var(--primary) 18%, transparent) }
.looped .marker { border-color: var(--destructive); color: var(--destructive) }

@media (max-width: 40rem) {
  .wave::before { display: none }
  .moves { grid-column: 1 / -1 }
  .marker { align-self: start }
}
