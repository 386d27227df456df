.page { max-width: 84rem; margin-inline: auto; padding: 1.25rem 1.5rem 3rem }

.masthead { display: flex; flex-wrap: wrap; align-items: center; gap: 0.25rem 0.75rem; margin-bottom: 1.25rem }
.masthead > :global(svg) { width: 1.75rem; height: 1.75rem; color: var(--away-ink) }
.masthead h1 { font-size: 1.5rem }
.masthead p { margin: 0 0 0 auto; color: var(--muted-foreground) }
