.explorer { display: grid; grid-template-columns: 15rem minmax(0, 1fr); gap: 1rem; align-items: start }
aside { display: grid; gap: 0.5rem }
.outline { max-height: 68dvh }
.outline-heading { display: flex; justify-content: space-between; padding: 0.5rem 0.5rem 0; font-size: 0.75rem; color: var(--muted-foreground) }

@media (max-width: 48rem) {
  .explorer { grid-template-columns: minmax(0, 1fr) }
  .outline, .outline-heading { display: none }
}
