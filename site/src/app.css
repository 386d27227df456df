.page { max-width: 84rem; margin-inline: auto; padding: 1.25rem 1.5rem 3rem }

.masthead { display: flex; flex-wrap: wrap; align-items: center; gap: 0.25rem 0.75rem; margin-bottom: 1.25rem }
.masthead > :global(svg) { width: 1.75rem; height: 1.75rem; color: var(--away-ink) }
.masthead h1 { font-size: 1.5rem }
.masthead p { margin: 0 0 0 auto; color: var(--muted-foreground) }

main { display: grid; grid-template-columns: 20.5rem minmax(0, 1fr); align-items: start; gap: 1.25rem }
main > :global(.overview) { grid-column: 1 / -1 }
.sections :global([role="tab"]) { font-size: 1rem }
.sections :global([role="tabpanel"]) { margin-top: 0.85rem }
.page > footer { margin-top: 2.5rem; font-size: 0.85rem; text-align: center; color: var(--muted-foreground) }

@media (min-width: 60.01rem) {
  aside { position: sticky; top: 1rem; max-height: calc(100dvh - 2rem); overflow-y: auto; border-radius: 1rem }
}

@media (max-width: 60rem) {
  .page { padding: 1rem 0.75rem 3rem }
  .masthead h1 { font-size: 1.3rem }
  .masthead p { flex-basis: 100% }
  main { grid-template-columns: minmax(0, 1fr); gap: 1rem }
}
