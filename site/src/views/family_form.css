.family { padding: 0 }
.family > header { display: grid; gap: 0.25rem; padding: 1rem 1.1rem 0.85rem }
h2 { font-size: 1.25rem }
header p:not(.alert), .door-to-door { color: var(--muted-foreground) }

details { margin: 0; padding: 0; border: 0; border-top: 1px solid var(--border); border-radius: 0 }
summary { display: flex; align-items: center; gap: 0.75rem; margin: 0; padding: 0.7rem 1.1rem }
summary > span { flex: 1; display: grid; min-width: 0; overflow-wrap: anywhere }
summary > :global(svg) { width: 1.25rem; height: 1.25rem; color: var(--away-ink) }
summary small { font-weight: 400; color: var(--muted-foreground) }

.fields {
  display: grid;
  grid-template-columns: repeat(2, minmax(0, 1fr));
  gap: 0.75rem;
  margin: 0;
  padding: 0.25rem 1.1rem 1.1rem;
}

.fields label { margin: 0 }
.whole { grid-column: 1 / -1 }
.segmented { display: flex; width: 100% }
.segmented button { flex: 1; padding-inline: 0 }
