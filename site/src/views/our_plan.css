.stack { --gap: 0.75rem }
.totals { margin-top: 0.25rem; font-size: 1.5rem; font-weight: 500 }
em { font-style: normal; font-weight: 700; color: var(--together) }
.stack :global(.cards > li) { --background: var(--card); padding: 1.1rem 1.25rem 1.1rem 0.35rem; border-radius: 1rem }
.booking { display: grid; flex: 1; gap: 0.75rem; min-width: 0 }
.booking > header { display: flex; flex-wrap: wrap; align-items: center; gap: 0.85rem }
hgroup { flex: 1 1 12rem }
hgroup p { margin-top: 0.1rem; color: var(--muted-foreground) }
h3 { font-size: 1.25rem; line-height: 1.2 }
